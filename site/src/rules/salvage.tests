test "a journal that's whole has nothing to set aside" {
  journal = read_journal(`{"latest": "snowy", "nights": {"snowy": {"best": 8}}}`)
  expect journal?.nights.keys() == ["snowy"] and journal?.unread is none
}

test "a night that can't be read costs only that night" {
  damaged = each("null", "7", `"SNOWY"`, `{"carried": "SNOWY"}`, `{"sniffs": [1e99]}`)
  text = `{"latest": "snowy", "nights": {"snowy": ` + damaged + `, "frost-r": {"sniffs": [0]}}}`
  journal = read_journal(text) else panic("it's JSON")
  expect journal.nights.entry_list().map(it => (it.key, it.value.sniffs)) == [("frost-r", [0])]
  expect journal.latest == "snowy" and journal.unread == text
}

test "a stored game that can't be read costs only that game" {
  damaged = each("7", "\{}", `{"carried": ["FROST", 7]}`)
  entry = `{"carried": ["FRONT"], "first_game": {"carried": ["FROST"]}, "best_game": `
  journal = read_journal(`{"nights": {"frost-r": ` + entry + damaged + "}}}")
  expect journal?.nights.values() == [
    Entry {
      carried: ["FRONT"],
      first_game: StoredGame { carried: ["FROST"] },
      best_game: StoredGame { carried: [] },
    },
  ]
}

test "a latest night that can't be read costs no night" {
  expect read_journal(`{"latest": 7, "nights": {"snowy": {}}}`)?.nights.keys() == ["snowy"]
}

test "a kept date outlasts damage to its night, or to another date" {
  journal = read_journal(`{"nights": {"risky-y": 7}, "kept_dates": ["2027-02-31", "2027-01-09"]}`)
  expect journal?.kept_dates.map(it => "{it}") == ["2027-01-09"]
}

expect read_journal(`{"dived": ["snowy", 7, "frost"]}`)?.dived == ["snowy", "frost"]
expect read_journal(each("", "not JSON", "[]", `{"nights": {`)) is none
