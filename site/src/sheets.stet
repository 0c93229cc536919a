// Which dialog is open over the game, and the frame that they all share.
import icons { Icon }
import widgets/dialog
import ./keyboard { focus_game }

pub type SheetName = chooser | help | logbook

pub var showing: SheetName? = none

pub fn open(name: SheetName) { @showing = name }

// A dialog hands the focus back to the button that opened it, where Enter would open it again.
pub action close() {
  restart if running

  @showing = none
  await next_draw()
  focus_game()
}

pub view Sheet(title: Str, is_wide: Bool = false, children: view()) {
  <Frame title={title} is_wide={is_wide} on.close={close()}>children()</Frame>
}

// This is for a dialog that opens over another.
pub view Frame(title: Str, is_wide: Bool, on.close, children: view()) {
  <dialog.Dialog class="frame" class.wide-frame={is_wide} aria-label={title} on.close={on.close()}>
    <header>
      <h2>{title}</h2>
      <button class="ghost icon" aria-label="Close" on.click={on.close()}>
        <Icon name={icons.x}/>
      </button>
    </header>
    children()
  </dialog.Dialog>
}
