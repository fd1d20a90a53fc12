eyJkZXNpZ24iOnsic3RhY2siOnsiZmlsbXMiOlt7ImlkIjoxLCJjdXQiOnsic2hhcGUiOiJkaXNjIiwicmFkaXVzIjoxMzAsIngiOi00MCwieSI6LTQwLCJncmFpbiI6MH0sInR1cm4iOjB9LHsiaWQiOjQsImN1dCI6eyJzaGFwZSI6ImJlYWQiLCJyYWRpdXMiOjEwLCJ4IjotMywieSI6MTMsImdyYWluIjo1fSwidHVybiI6OH0seyJpZCI6NywiY3V0Ijp7InNoYXBlIjoic3VuIiwicmFkaXVzIjo3OSwieCI6MzQsInkiOi0xNSwiZ3JhaW4iOjEwfSwidHVybiI6MTh9LHsiaWQiOjMsImN1dCI6eyJzaGFwZSI6Im1vb24iLCJyYWRpdXMiOjQ2LCJ4IjotMTAsInkiOjM4LCJncmFpbiI6M30sInR1cm4iOjZ9LHsiaWQiOjYsImN1dCI6eyJzaGFwZSI6InN0YXIiLCJyYWRpdXMiOjYzLCJ4IjoyNywieSI6MTAsImdyYWluIjo4fSwidHVybiI6MjB9LHsiaWQiOjIsImN1dCI6eyJzaGFwZSI6ImhlYXJ0IiwicmFkaXVzIjo4MCwieCI6LTE3LCJ5IjotMTgsImdyYWluIjoxfSwidHVybiI6MTJ9LHsiaWQiOjUsImN1dCI6eyJzaGFwZSI6ImxlYWYiLCJyYWRpdXMiOjQ3LCJ4IjoyMCwieSI6MzUsImdyYWluIjo2fSwidHVybiI6Nn1dfSwic3BvdHMiOlt7IngiOi05NiwieSI6OTZ9LHsieCI6NDgsInkiOjE4fSx7IngiOi0zNiwieSI6Nn0seyJ4IjotMTIsInkiOjQyfSx7IngiOi02LCJ5IjozMH0seyJ4IjotOTAsInkiOi05MH0seyJ4IjotMTgsInkiOi04NH0seyJ4IjozMCwieSI6LTg0fV19LCJub3RlIjoiR3LDvMOfIGRpY2ggPDMg4piA77iPID8_Pz4-PiJ9
