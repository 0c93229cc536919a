test "a schedule is refused if a code is repeated, misspelled or missing, or there's one too many" {
  expect Schedule.of(listed_text) is not none
  mistake = each("mound-o", "augh-gg", "aught g", "aught-1", "", "aught-g zzzzz-z")
  expect Schedule.of(listed_text.replace("aught-g", mistake)) is none
}
