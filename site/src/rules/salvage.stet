// Reads a saved journal that may be damaged, and loses only the parts that can't be read.
import json
import ./journal { Entry, Journal }

// This is none if the text isn't a JSON object at all.
pub fn read_journal(text: Str) -> Journal? {
  if json.try_decode<Journal>(text) is some(whole) { return whole }
  saved = try json.parse_object(text)
  var journal = Journal { latest: saved.at("latest").as_text() else "", unread: text }
  for night in saved.at("nights").as_object() else json.no_members {
    journal.nights[night.name] = json.try_decode<Entry>(night.value.json()) else continue
  }

  journal
}
