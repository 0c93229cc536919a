import ./helpers { spelled }

test "a miss rules out every word that has the letter" {
  miss = Clue(spelled("snowy"), 'e')
  expect not miss.is_hit() and miss.fits(spelled("frost")) and not miss.fits(spelled("sleet"))
}

test "a hit on a repeated letter allows no more copies, no fewer, and none moved" {
  hit = Clue(spelled("sleet"), 'e')
  expect hit.is_hit() and hit.fits(spelled("creep"))
  expect not hit.fits(spelled(each("emcee", "slept", "eerie", "geese", "frost")))
}
