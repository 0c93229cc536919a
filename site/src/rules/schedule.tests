test "a schedule is refused if a code is repeated, misspelled or missing, or there's one too many" {
  expect Schedule.read(listed_text) is not none
  mistake = each("mound-o", "augh-g", "aught", "aught-gg", "", "aught-g zzzzz-z")
  expect Schedule.read(listed_text.replace("aught-g", mistake)) is none
}
