// Reads a saved journal that may be damaged, and loses only the parts that can't be read.
import json { Json }
import time { Date }
import ./entry { Entry }
import ./finish { StoredGame }
import ./journal { Journal }

// This is none if the text isn't a JSON object at all.
pub fn read_journal(text: Str) -> Journal? {
  if json.try_decode<Journal>(text) is some(whole) { return whole }
  saved = try json.parse_object(text)
  var journal = Journal { latest: saved.at("latest").as_text() else "", unread: text }
  for night in saved.at("nights").as_object() else json.no_members {
    journal.nights[night.name] = read_entry(night.value) else continue
  }

  journal.dived = readable_items<Text>(saved.at("dived"))
  journal.kept_dates = Set.of(readable_items<Date>(saved.at("kept_dates")))
  journal
}

fn readable_items<T: Json + Owned>(list: json.Node) -> List<T> {
  (list.as_list() else json.no_items).filter_map(it => json.try_decode<T>(it.json()))
}

// A stored game that can't be read is left with no words, like any other that can't be restored.
fn read_entry(saved: json.Node) -> Entry? {
  var fields = try json.Tree.read_json(saved.json())
  for name in ["first_game", "best_game"] {
    game = saved.at(name)
    if game.has_value() and json.try_decode<StoredGame>(game.json()) is none {
      _ = fields.put(name, json.from_members([("carried", :list([]))]))
    }
  }

  json.try_decode<Entry>(fields.json())
}
