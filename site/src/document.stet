// The letter that's being written, which is saved in the browser at each change.
import locale
import storage
import time
import extra/undo { History }
import ./rules/caution
import ./rules/change { Change, apply, continues }
import ./rules/form { Form }
import ./rules/letter { Letter }
import ./rules/samples { Sample }

var opened_on = today()
pub var history = History<Form>.new()
var last_change: Change? = none

live saved =
  storage.slot("letter", Sample.valley.form(@opened_on), on.outside_change: forget_history())

pub live letter = Letter(@saved.value)
pub live cautions = caution.cautions(@letter, @opened_on)
pub live is_unreadable = @saved.is_unreadable

pub fn make(change: Change) {
  before = copy @saved.value
  @saved.change(form => apply(edit form, change))
  if @saved.value == before { return }
  if not (@last_change is some(last) and continues(last, change)) { @history.record(before) }
  @last_change = change
}

// Whatever she types next is a new step to undo, even if it's in the same field.
pub fn end_typing() { @last_change = none }

pub fn start_from(sample: Sample) { make(:replace(sample.form(today()))) }

pub fn step_back() {
  var form = copy @saved.value
  if @history.undo(edit form) { restore(form) }
}

pub fn step_forward() {
  var form = copy @saved.value
  if @history.redo(edit form) { restore(form) }
}

fn restore(form: Form) {
  @saved.set(form)
  @last_change = none
}

// Once another tab has changed the letter, an Undo here would erase its work.
fn forget_history() {
  @history.clear()
  @last_change = none
}

fn today() -> time.Date {
  now = Clock.now()
  locale.local_date(now) else time.date(now)
}
