// The dialog that lists what has been played.
import widgets/tabs
import ./daily { DailyPuzzles }
import ./nights { Nights }
import ./play
import ./rules/night { Night }
import ./sheets { Sheet }

table Part | title: Str {
  nights   | "Nights"
  daily    | "Daily puzzles"
}

pub view Logbook() {
  var part = Part.nights

  <Sheet title="Logbook" is_wide={true}>
    <tabs.Tabs
      id="logbook"
      class="parts"
      aria-label="Parts of the logbook"
      items={Part.all}
      selected={@part}
      on.select={@part = value}
    >
      view label(each_part) { {each_part.title} }
    </tabs.Tabs>
    <tabs.Panel id="logbook" class="part">
      match @part {
        :nights => <Nights on.choose={choose(value)}/>
        :daily => <DailyPuzzles on.choose={choose(value)}/>
      }
    </tabs.Panel>
  </Sheet>
}

// Looking through the logbook never costs a dive, as opening the night that she's falling on would.
fn choose(night: Night) {
  if not play.is_falling_on(night) { play.open_night(night) }
  sheets.close()
}
