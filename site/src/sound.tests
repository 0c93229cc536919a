import test_tabs
import ./helpers { open_game, stay_for, text_of }

type SilentSpeaker {}

SilentSpeaker is Speaker {
  fn play(self, _notes: [Note]) {}
}

test "nothing is played until the sound is on, and then a hit doesn't sound like a miss"
    with test_tabs, Speaker = SilentSpeaker {} {
  tab = open_game()
  stay_for(tab, 1)
  expect Speaker.play.calls.is_empty()
  tab.click("Sound")
  tab.reload()
  expect tab.attribute("Sound", "aria-pressed") == "true"
  stay_for(tab, 2)
  expect Speaker.play.calls.map(it => it.args.notes[0])
    == [hoot[0], whistle[0], chime[0], whistle[0], squeak[0]]
}

test "the game goes on with the browser's own speaker" with test_tabs {
  tab = open_game()
  tab.click("Sound")
  stay_for(tab, 1)
  expect text_of(tab, "#suspects") == "2,296"
}
