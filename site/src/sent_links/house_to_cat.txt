eyJkZXNpZ24iOnsic3RhY2siOnsiZmlsbXMiOlt7ImlkIjoxLCJjdXQiOnsic2hhcGUiOiJob3VzZSIsInJhZGl1cyI6ODMsIngiOi04LCJ5IjotMjcsImdyYWluIjoxMH0sInR1cm4iOjZ9LHsiaWQiOjQsImN1dCI6eyJzaGFwZSI6ImRvb3IiLCJyYWRpdXMiOjUwLCJ4IjoyOSwieSI6MjYsImdyYWluIjozfSwidHVybiI6MTh9LHsiaWQiOjcsImN1dCI6eyJzaGFwZSI6InRvd2VyIiwicmFkaXVzIjo2NywieCI6LTE1LCJ5IjotMiwiZ3JhaW4iOjh9LCJ0dXJuIjo4fSx7ImlkIjozLCJjdXQiOnsic2hhcGUiOiJiZWFtIiwicmFkaXVzIjo4NCwieCI6MjIsInkiOi0zMCwiZ3JhaW4iOjF9LCJ0dXJuIjowfSx7ImlkIjo2LCJjdXQiOnsic2hhcGUiOiJ3aW5nIiwicmFkaXVzIjo1MSwieCI6LTIyLCJ5IjoyMywiZ3JhaW4iOjZ9LCJ0dXJuIjoxOH0seyJpZCI6MiwiY3V0Ijp7InNoYXBlIjoiY2F0IiwicmFkaXVzIjo2OCwieCI6MTUsInkiOi01LCJncmFpbiI6MTF9LCJ0dXJuIjoxNH1dfSwic3BvdHMiOlt7IngiOjMsInkiOi03fSx7IngiOjIwLCJ5IjoxMH0seyJ4IjoyNCwieSI6MzB9LHsieCI6LTQ4LCJ5IjoxOH0seyJ4IjotNDIsInkiOi0xOH0seyJ4IjotNiwieSI6MTh9LHsieCI6LTE4LCJ5IjoyNH1dfSwibm90ZSI6IlNheSBcIndoZW5cIiJ9
