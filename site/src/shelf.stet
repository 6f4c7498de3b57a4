// Her letters, as the browser keeps them. Each is saved under a key of its own, so that saving one
// can't overwrite another, whichever tab does it.
import locale
import storage
import time
import uuid
import ./rules/form { SavedLetter }
import ./rules/form_change { Change, apply }
import ./rules/samples { Sample }

// The first letter stays in the slot where the page kept its only one. So there's nothing to move,
// and a tab that still runs the older page is editing the same letter.
pub const first_id = "{uuid.nil}"
const first_key = "letter"

pub var opened_on = today()

live first = storage.slot(first_key, Sample.valley.form(@opened_on))
live added = storage.records<SavedLetter>("letters")

pub live is_loading = @added.is_loading

// A slot holds on to a value that it couldn't save, even once its key is removed.
var is_first_deleted = false

// Until anything has been saved, the slot's sample is her one letter.
live has_first = @added.all.is_empty()
  or (not @is_first_deleted and (@first.found is not none or @first.is_unreadable))

// They're in the order that they were added, and there's always at least one.
pub live ids: List<Text> = (if @has_first { [first_id] } else { [] }) + @added.all.keys().sorted()

pub live is_first_unreadable = @first.is_unreadable
pub live is_any_left_out = @added.is_unavailable or not @added.unreadable.is_empty()

pub fn letter(id: Str) -> SavedLetter {
  if id == first_id { return SavedLetter { form: @first.value } }
  @added.all.get(id) else panic("an id that's listed has a letter")
}

// Returns the new letter's id.
pub fn add(saved: SavedLetter) -> Text {
  // The sample would otherwise leave the list. Unlike `set`, this keeps what another tab just
  // saved.
  if @has_first and @first.found is none and not @first.is_unreadable {
    @first.change(_ => {})
  }

  last = uuid.parse(@ids[@ids.size - 1])
  id = "{uuid.v7_after(last, Clock.now(), Random.bytes(16))}"
  @added.set(id, saved)
  id
}

pub fn remove(id: Str) {
  if @ids == [id] { _ = add(SavedLetter { form: Sample.blank.form(today()) }) }
  if id != first_id { return @added.remove(id) }
  _ = Storage.set(:local, first_key, none)
  @is_first_deleted = true
}

pub fn make(id: Str, change: Change) {
  if id == first_id {
    @first.change(form => apply(edit form, change))
  } else {
    @added.change(id, saved => apply(edit saved.form, change))
  }
}

pub fn today() -> time.Date {
  now = Clock.now()
  locale.local_date(now) else time.date(now)
}
