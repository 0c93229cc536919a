// Results to send to a friend, and the links in them that open the same night.
import browser
import router
import widgets/toasts
import ./play
import ./rules/finish { Finish }
import ./rules/night { Night }
import ./wording

pub action copy_result(finish: Finish, longest: Int) {
  skip if running

  link = "{window.location.origin}/?night={finish.night.code()}"
  if await Clipboard.write("{wording.result(finish, longest)}\n{link}") {
    toasts.show("Copied, with a link to this night.", kind: :success)
  } else {
    toasts.show("This browser wouldn't copy it. The link is {link}", kind: :error, duration: 0s)
  }
}

// The link is taken out of the address, or a reload would come back to it from a later night.
pub fn follow_link() {
  code = router.query("night") else return
  router.replace("/")
  match Night.read(code) {
    some(linked) => play.open_night(linked)
    none => toasts.show("That link doesn't lead to a night.", kind: :warning)
  }
}
