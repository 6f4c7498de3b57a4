// The lines of clauses 5 and 6, which list the blocks held and the ranges withheld.
import ./amount { amount }
import ./clause { Clause }
import ./form { Section }
import ./grant { Grant }
import ./letter { Letter }
import ./line_checks { block_on, mistake_on, range_on }
import ./notation { prefix_text, range_text, spells_prefix }
import ./wording { or_gap }

// A numbered block or range.
pub data Item { key number: Text, text: Text, note: Text, amount: Text }

pub spec fn is_item_for_block(grant: Grant, at: Size, item: Item) -> Bool {
  grant.held.get(at) is some(block)
    and item.number == "5.{at + 1}"
    and spells_prefix(item.text, block)
}

pub fn held_items(letter: Letter) -> List<Item> {
  claim result.size == letter.grant.held.size
  claim every at, item in result { is_item_for_block(letter.grant, at, item) }

  lines = letter.form.held.filter(line => block_on(line) is not none)
  List.filled_by(letter.grant.held.size, at => held_item(letter.grant, at, lines[at].note))
}

fn held_item(grant: Grant, at: Size, note: Str) -> Item {
  claim is_item_for_block(grant, at, result)

  block = grant.held[at]
  Item {
    number: Clause.held.item(at),
    text: prefix_text(block),
    note: note.trim(),
    amount: amount([block], block.family),
  }
}

pub spec fn is_item_for_range(grant: Grant, at: Size, item: Item) -> Bool {
  grant.withheld.get(at) is some(range)
    and item.number == "6.{at + 1}"
    and item.text == range_text(range)
}

pub fn withheld_items(letter: Letter) -> List<Item> {
  claim result.size == letter.grant.withheld.size
  claim every at, item in result { is_item_for_range(letter.grant, at, item) }

  lines = letter.form.withheld.filter(line => range_on(line) is not none)
  List.filled_by(letter.grant.withheld.size, at => withheld_item(letter.grant, at, lines[at].note))
}

fn withheld_item(grant: Grant, at: Size, note: Str) -> Item {
  claim is_item_for_range(grant, at, result)

  range = grant.withheld[at]
  Item {
    number: Clause.withheld.item(at),
    text: range_text(range),
    note: note.trim(),
    amount: amount(grant.withheld_pieces[at], range.first.family),
  }
}

// A draft quotes each line that it has left out, so that nobody takes it to be complete.
pub fn unread_lines(letter: Letter, section: Section) -> List<Text> {
  letter.form.lines(section)
    .filter(line => not line.is_unused() and mistake_on(line, section) is not none)
    .map(
      line => "“{or_gap(line.text)}” can't be used as written, and isn't counted as {section.name}."
    )
}
