// The editable list of blocks held, or of ranges withheld.
import icons { Icon }
import ../document
import ../rules/form { Line, Section }
import ../rules/form_change { LineChange }
import ../rules/paste { is_whole_lines }
import ./complaint { Complaint }
import ./controls { TextInput, VanishingButton }
import ./ids { add_button_id, field_id }

table hint(section: Section) -> Str {
  :held     => "A prefix, or its first address – last address, in IPv4 or IPv6. You can paste a whole list."
  :withheld => "A prefix, or first address – last address."
}

pub view Lines(section: Section) {
  fn add_line() {
    document.make(:add_line(section))
    Window.focus(field_id(:line(section, document.letter.form.lines(section).size - 1)))
  }

  lines = document.letter.form.lines(section)

  <ul>
    for at, line in lines key at { <LineRow section={section} at={at} line={line}/> }
  </ul>
  if lines.is_empty() and document.letter.problem_at(:line(section, 0)) is some(problem) {
    <Complaint message={problem.message} fixes={[]}/>
  }
  <footer>
    <button id={add_button_id(section)} class="small" on.click={add_line()}>
      <Icon name={icons.plus}/>"Add a {section.noun.lower_ascii()}"
    </button>
    <small class="muted">{hint(section)}</small>
  </footer>
}

view LineRow(section: Section, at: Size, line: Line) {
  fn make(change: LineChange) { document.make(:line(section, at, change)) }

  name = "{section.noun} {at + 1}"
  problem = document.letter.problem_at(:line(section, at))
  note_problem = document.letter.problem_at(:note(section, at))

  <li class="line-{section.name}" class.long={line.text.char_count() > 22}>
    <TextInput
      id={field_id(:line(section, at))}
      class="addresses"
      aria-label={name}
      aria-invalid={problem is not none}
      aria-describedby="about-{section.name}-{at}"
      placeholder="Address/length"
      spellcheck="false"
      autocomplete="off"
      autocapitalize="off"
      text={line.text}
      on.typed={make(:text(value))}
      on.paste={
        if not is_whole_lines(event.text) { return }
        event.prevent_default()
        make(:paste(event.text))
      }
    />
    <TextInput
      id={field_id(:note(section, at))}
      class="note"
      aria-label="Note on {name.lower_ascii()}"
      aria-invalid={note_problem is not none}
      aria-describedby="about-note-{section.name}-{at}"
      placeholder="Note to print"
      text={line.note}
      on.typed={make(:note(value))}
    />
    <VanishingButton
      class="ghost icon"
      aria-label="Remove {name.lower_ascii()}"
      on.press={make(:remove)}
      on.click={Window.focus(add_button_id(section))}
    >
      <Icon name={icons.x}/>
    </VanishingButton>
    if problem is some(found) {
      <Complaint
        id="about-{section.name}-{at}"
        class="about"
        message={found.message}
        fixes={found.fixes}
        on.fix={
          make(:fix(value))
          Window.focus(field_id(:line(section, at)))
        }
      />
    }
    if note_problem is some(found) {
      <Complaint
        id="about-note-{section.name}-{at}"
        class="about"
        message={found.message}
        fixes={[]}
      />
    }
  </li>
}
