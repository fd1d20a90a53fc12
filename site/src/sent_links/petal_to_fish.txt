eyJkZXNpZ24iOnsic3RhY2siOnsiZmlsbXMiOlt7ImlkIjoxLCJjdXQiOnsic2hhcGUiOiJwZXRhbCIsInJhZGl1cyI6NjQsIngiOi0yNCwieSI6NywiZ3JhaW4iOjExfSwidHVybiI6Mn0seyJpZCI6NCwiY3V0Ijp7InNoYXBlIjoic3F1YXJlIiwicmFkaXVzIjo4MSwieCI6LTgwLCJ5IjotMjEsImdyYWluIjo0fSwidHVybiI6MH0seyJpZCI6NywiY3V0Ijp7InNoYXBlIjoic2FpbCIsInJhZGl1cyI6NDgsIngiOi0zMSwieSI6ODAsImdyYWluIjo5fSwidHVybiI6MH0seyJpZCI6MywiY3V0Ijp7InNoYXBlIjoiaHVsbCIsInJhZGl1cyI6NjUsIngiOjYsInkiOjQsImdyYWluIjoyfSwidHVybiI6Mn0seyJpZCI6NiwiY3V0Ijp7InNoYXBlIjoiY3VwIiwicmFkaXVzIjo4MiwieCI6LTM4LCJ5IjotMjQsImdyYWluIjo3fSwidHVybiI6Nn0seyJpZCI6MiwiY3V0Ijp7InNoYXBlIjoid2lzcCIsInJhZGl1cyI6NDksIngiOi0xLCJ5IjoyOSwiZ3JhaW4iOjB9LCJ0dXJuIjoxMn0seyJpZCI6NSwiY3V0Ijp7InNoYXBlIjoiZmlzaCIsInJhZGl1cyI6NjYsIngiOjM2LCJ5IjoxLCJncmFpbiI6NX0sInR1cm4iOjIwfV19LCJzcG90cyI6W3sieCI6MywieSI6LTd9LHsieCI6MjAsInkiOjEwfSx7IngiOi0xOCwieSI6LTZ9LHsieCI6LTI0LCJ5Ijo1NH0seyJ4IjowLCJ5IjotMTh9LHsieCI6LTc4LCJ5IjotNzJ9LHsieCI6NiwieSI6NDh9LHsieCI6NiwieSI6NjB9XX0sIm5vdGUiOiIifQ
