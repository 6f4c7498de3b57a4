// Every way in which a form can be changed.
import ./form { Field, Form, Line, Origin, Section }
import ./grant { Ipv4Length, Ipv6Length }
import ./paste { pasted_lines }

pub type Change =
  | text(Field, Text)
  | origin(Origin)
  | open_ended(Bool)
  | ipv4_limit(Ipv4Length)
  | ipv6_limit(Ipv6Length)
  | add_line(Section)
  | line(section: Section, at: Size, change: LineChange)
  | replace(Form)

pub type LineChange = text(Text) | note(Text) | fix(Text) | paste(Text) | remove

pub fn apply(edit form: Form, change: Change) {
  match change {
    :text(field, text) => form.text(field) = text
    :origin(origin) => form.origin = origin
    :open_ended(is_open_ended) => form.is_open_ended = is_open_ended
    :ipv4_limit(length) => form.limits.ipv4 = length
    :ipv6_limit(length) => form.limits.ipv6 = length
    :add_line(section) => form.lines(section).push(Line {})
    :line(section, at, line_change) => change_line(edit form.lines(section), at, line_change)
    :replace(other) => form = other
  }
}

fn change_line(edit lines: List<Line>, at: Size, change: LineChange) {
  // Another tab may have just removed the line.
  if at >= lines.size { return }
  match change {
    :text(text) | :fix(text) => lines[at].text = text
    :note(note) => lines[at].note = note
    :paste(text) => paste_after(edit lines, at, text)
    :remove => _ = lines.remove(at)
  }
}

// The pasted lines take the place of the line at `at` only if that's unused.
fn paste_after(edit lines: List<Line>, at: Size, text: Str) {
  for count, line in pasted_lines(text) { lines.insert(at + count + 1, line) }
  if lines[at].is_unused() { _ = lines.remove(at) }
}

// Whether `next` is more typing in the same place, so that one Undo should take back both.
pub fn continues(last: Change, next: Change) -> Bool {
  match (last, next) {
    (:text(field, _), :text(next_field, _)) => field == next_field
    (:line(section, at, before), :line(next_section, next_at, after)) => section == next_section
      and at == next_at
      and (before, after) is (:text(_), :text(_)) | (:note(_), :note(_))
    else => false
  }
}
