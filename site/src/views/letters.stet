// The row of commands that open, add and remove whole letters.
import icons { Icon }
import widgets/menus
import ../document
import ../rules/letter { Letter }
import ../rules/samples { Sample }
import ../rules/wording { date_text }
import ../shelf

pub view Letters() {
  <div class="letters">
    <menus.Menu class="small">
      view label() {
        <Icon name={icons.files}/> "Letters" <Icon name={icons.chevron_down}/>
      }
      for id in shelf.ids {
        <menus.RadioItem checked={id == document.id} on.click={document.open(id)}>
          <Summary letter={Letter(shelf.letter(id).form)}/>
        </menus.RadioItem>
      }
    </menus.Menu>
    <menus.Menu class="ghost small">
      view label() { "Start from" <Icon name={icons.chevron_down}/> }
      for sample in Sample.all {
        <menus.MenuItem on.click={document.start_from(sample)}>{sample.title}</menus.MenuItem>
      }
    </menus.Menu>
  </div>
}

view Summary(letter: Letter) {
  form = letter.form

  <span class="summary">
    <b>"{or_else(form.carrier.name, "No carrier")} "</b>
    <small class="muted">
      "{or_else(form.reference, "No reference")} · {date_text(form.issued)} "
    </small>
  </span>
  if letter.is_draft() { <span class="badge danger">"Draft"</span> }
}

fn or_else(text: Str, stand_in: Str) -> Text {
  if text.is_blank() { stand_in } else { text.trim() }
}
