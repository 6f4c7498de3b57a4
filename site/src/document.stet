// The letter that's being written.
import locale
import time
import ./rules/change { Change, apply }
import ./rules/letter { Letter }
import ./rules/samples { Sample }

var form = Sample.valley.form(today())

pub live letter = Letter(@form)

pub fn make(change: Change) { apply(edit @form, change) }

fn today() -> time.Date {
  now = Clock.now()
  locale.local_date(now) else time.date(now)
}
