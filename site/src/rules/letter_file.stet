// One letter as a file, to keep or to open in another browser.
import json
import ./form { SavedLetter }
import ./ink { inked }
import ./letter { Letter }

pub fn file_name(saved: SavedLetter) -> Text {
  parts = ["Letter", inked(saved.form.carrier.name), inked(saved.form.reference)]
  "{parts.filter(part => not part.is_empty()).join(" ")}.json"
}

pub fn file_text(saved: SavedLetter) -> Text { json.pretty(json.encode(saved)) }

pub fn read_file(text: Str) -> SavedLetter? {
  // Clause 9 is never worked out from a letter that has lines which can't be read.
  claim if result?.earlier is some(earlier) { letter.is_finished(earlier) }

  saved = json.decode_strict<SavedLetter>(text) catch _ { return none }

  // A missing field would take its default, and a letter that had lost its ranges would grant them.
  if contents(text) != contents(file_text(saved)) { return none }
  if saved.earlier is some(earlier) and Letter(earlier).is_draft() { return none }
  saved
}

// What the text says, however it's spaced and ordered.
fn contents(text: Str) -> json.Tree? {
  var tree = try json.Tree.read_json(text)
  tree.sort()
  tree
}
