// The letter that's open in this tab, which is saved in the browser at each change.
import storage
import extra/undo { History }
import ./rules/caution
import ./rules/form { Form, SavedLetter }
import ./rules/form_change { Change, continues }
import ./rules/letter { Letter }
import ./rules/samples { Sample }
import ./shelf

// A letter's steps to undo, and the form that they led to.
data Steps { history: History<Form>, led_to: Form }

var steps_by_id = Map<Text, Steps>()
var last_change: Change? = none

live chosen = storage.slot<Text>("open-letter", shelf.first_id, area: :session)

pub live id = if shelf.ids.has(@chosen.value) { @chosen.value } else { shelf.ids[0] }
pub live saved = shelf.letter(@id)
pub live letter = Letter(@saved.form, earlier: @saved.earlier)
pub live cautions = caution.cautions(@letter, shelf.opened_on)

pub live can_undo = is_undoable() and @steps_by_id[@id].history.can_undo()
pub live can_redo = is_undoable() and @steps_by_id[@id].history.can_redo()

// Once another tab has changed the letter, an Undo here would erase its work.
fn is_undoable() -> Bool {
  @steps_by_id.get(@id) is some(steps) and steps.led_to == @saved.form
}

pub fn open(letter_id: Str) {
  @chosen.set(letter_id)
  end_typing()
}

pub fn add(added: SavedLetter) { open(shelf.add(added)) }

pub fn start_from(sample: Sample) { add(SavedLetter { form: sample.form(shelf.today()) }) }

pub fn make(change: Change) {
  before = copy @saved.form
  if not is_undoable() {
    @steps_by_id[@id] = Steps { history: History<Form>.new(), led_to: before }
    end_typing()
  }

  shelf.make(@id, change)
  after = copy @saved.form
  if after == before { return }
  edit steps = @steps_by_id[@id]
  if not (@last_change is some(last) and continues(last, change)) { steps.history.record(before) }
  steps.led_to = after
  @last_change = change
}

// Whatever she types next is a new step to undo, even if it's in the same field.
pub fn end_typing() { @last_change = none }

pub fn step_back() { retrace((history, form) => history.undo(edit form)) }

pub fn step_forward() { retrace((history, form) => history.redo(edit form)) }

fn retrace(step: fn(edit History<Form>, edit Form) -> Bool) {
  if not is_undoable() { return }
  edit steps = @steps_by_id[@id]
  if not step(edit steps.history, edit steps.led_to) { return }
  form = copy steps.led_to
  shelf.make(@id, :replace(form))
  end_typing()
}
