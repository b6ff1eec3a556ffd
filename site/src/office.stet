// The page's state: the register, and all that follows from it.
import locale
import time { Date }
import ./rules/archive { Archive }
import ./rules/survey
import ./sample/sample

pub var register = sample.cemetery()
pub var today = local_today()

pub live archive = Archive(@register, @today)
pub live plots = survey.plots(@archive)

fn local_today() -> Date { locale.local_date(Clock.now()) else time.date(Clock.now()) }

// A page that's left open overnight has to accept the new day's date.
task follow_the_calendar {
  loop {
    await sleep(1m)
    if local_today() != @today { @today = local_today() }
  }
}
