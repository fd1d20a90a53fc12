eyJkZXNpZ24iOnsic3RhY2siOnsiZmlsbXMiOlt7ImlkIjoxLCJjdXQiOnsic2hhcGUiOiJkaXNjIiwicmFkaXVzIjo5MCwieCI6MCwieSI6MCwiZ3JhaW4iOjB9LCJ0dXJuIjowfSx7ImlkIjozLCJjdXQiOnsic2hhcGUiOiJzdGFyIiwicmFkaXVzIjo1MCwieCI6MCwieSI6MCwiZ3JhaW4iOjN9LCJ0dXJuIjowfSx7ImlkIjoyLCJjdXQiOnsic2hhcGUiOiJkaXNjIiwicmFkaXVzIjo1MCwieCI6MCwieSI6MCwiZ3JhaW4iOjZ9LCJ0dXJuIjowfV0sInNpbGwiOlt7ImlkIjo0LCJjdXQiOnsic2hhcGUiOiJoZWFydCIsInJhZGl1cyI6NTAsIngiOjAsInkiOjAsImdyYWluIjoyfSwidHVybiI6MH1dfSwic3BvdHMiOlt7IngiOjAsInkiOjB9LHsieCI6MCwieSI6NzB9XX0sIm5vdGUiOiIifQ
