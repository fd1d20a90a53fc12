eyJkZXNpZ24iOnsic3RhY2siOnsiZmlsbXMiOlt7ImlkIjoxLCJjdXQiOnsic2hhcGUiOiJiZWFtIiwicmFkaXVzIjo2NSwieCI6MCwieSI6MCwiZ3JhaW4iOjB9LCJ0dXJuIjo2fV19LCJzcG90cyI6W3sieCI6MCwieSI6MH1dfSwibm90ZSI6IiJ9
