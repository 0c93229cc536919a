// The dialog that lists what has been played.
import ./nights { Nights }
import ./sheets { Sheet }

pub view Logbook() {
  <Sheet title="Logbook" is_wide={true}>
    <div class="part"><Nights/></div>
  </Sheet>
}
