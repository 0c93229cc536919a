// The date by the player's own calendar.
import locale
import time { Date }

pub fn today() -> Date {
  now = Clock.now()
  locale.local_date(now) else time.date(now)
}
