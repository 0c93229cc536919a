test "a press finds the lemming under it, on a phone and on a wide screen" {
  phone = Stage.fitting(265.0, 400.0)
  expect [38.0, 85.0, 132.0, 179.0, 226.0].map(x => phone.place_at(x, 350.0)) == [0, 1, 2, 3, 4]
  wide = Stage.fitting(1200.0, 530.0)
  expect wide.place_at(412.0, 420.0) == 0 and wide.place_at(830.0, 420.0) == 4
  expect wide.place_at(each(100.0, 360.0, 840.0), 420.0) is none
  expect wide.place_at(600.0, 200.0) is none
}
