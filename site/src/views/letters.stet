// The row of commands that open, add and remove whole letters.
import browser
import icons { Icon }
import uploads
import widgets/dialog
import widgets/menus
import widgets/toasts
import ../document
import ../rules/form { Form }
import ../rules/letter { Letter }
import ../rules/letter_file { file_name, file_text, read_file }
import ../rules/samples { Sample }
import ../rules/wording { date_text }
import ../shelf

pub view Letters() {
  <div class="letters">
    <menus.Menu class="small">
      view label() {
        <Icon name={icons.files}/> "Letters" <Icon name={icons.chevron_down}/>
      }
      for id in shelf.ids {
        <menus.RadioItem checked={id == document.id} on.click={document.open(id)}>
          saved = shelf.letter(id)
          <Summary letter={Letter(saved.form, earlier: saved.earlier)}/>
        </menus.RadioItem>
      }
    </menus.Menu>
    <menus.Menu class="ghost small">
      view label() { "Start from" <Icon name={icons.chevron_down}/> }
      for sample in Sample.all {
        <menus.MenuItem on.click={document.start_from(sample)}>{sample.title}</menus.MenuItem>
      }
    </menus.Menu>
    <uploads.FileButton
      class="ghost small"
      accept=".json"
      on.files={for file in value { open_file(file) }}
    >
      "Open a file"
    </uploads.FileButton>
    <button
      class="ghost small first-on-letter"
      on.click={document.add(document.saved.for_another_carrier())}
    >
      "For another carrier"
    </button>
    <button
      class="ghost small"
      disabled={document.letter.is_draft()}
      on.click={document.add(document.saved.replacement(shelf.today()))}
    >
      "Replace this letter"
    </button>
    <button class="ghost small" on.click={save_file()}>"Save as a file"</button>
    <button class="ghost small" on.click={ask_to_delete(document.id, document.letter.form)}>
      "Delete"
    </button>
  </div>
}

fn save_file() {
  Files.download(File([file_text(document.saved)], file_name(document.saved)))
}

action open_file(file: File) {
  queue if running

  if await Files.read_text(file) is some(text) and read_file(text) is some(saved) {
    return document.add(saved)
  }

  toasts.show(
    "“{Files.name(file)}” can't be read as a whole letter, so nothing was added.",
    kind: :error,
    duration: 15s,
  )
}

// It's given the id, since another letter may be open by the time that she answers.
action ask_to_delete(id: Text, form: Form) {
  skip if running

  is_agreed = await dialog.confirm(
    "Delete this letter?",
    detail: "{carrier_of(form)} · {reference_and_date(form)}. Undo can't bring it back, and deleting it doesn't revoke it.",
    accept: "Delete it",
    decline: "Keep it",
    is_destructive: true,
  )
  if is_agreed { shelf.remove(id) }
}

view Summary(letter: Letter) {
  <span class="summary">
    <b>"{carrier_of(letter.form)} "</b>
    <small class="muted">"{reference_and_date(letter.form)} "</small>
  </span>
  if letter.is_draft() { <span class="badge danger">"Draft"</span> }
}

fn carrier_of(form: Form) -> Text {
  if form.carrier.name.is_blank() { "No carrier" } else { form.carrier.name.trim() }
}

fn reference_and_date(form: Form) -> Text {
  reference = if form.reference.is_blank() { "No reference" } else { form.reference.trim() }
  "{reference} · {date_text(form.issued)}"
}
