// Reads the lines of blocks and of ranges, and finds what has to be fixed in them.
import ./advice { explain, no_blocks_advice, note_advice, outside_advice, suggest }
import ./form { Form, Line, Section }
import ./mention { begins_with_address }
import ./notation { Mistake, read_block, read_range, spells_block, spells_range }
import ./prefix { Address, Prefix, covers }
import ./problem { Problem }
import ./range { Range }

pub spec fn is_bare(line: Line) -> Bool { line.text.is_blank() and line.note.is_blank() }

pub spec fn takes_from(blocks: [Prefix], line: Line) -> Bool {
  range_on(line) is some(range)
    and any address: Address { range.has(address) and covers(blocks, address) }
}

pub fn block_on(line: Line) -> Prefix? {
  claim every block: Prefix { (result == block) == spells_block(line.text, block) }
  claim if is_bare(line) { result is none }

  read_block(line.text) catch _ { return none }
}

pub fn range_on(line: Line) -> Range? {
  claim every range: Range { (result == range) == spells_range(line.text, range) }

  read_range(line.text) catch _ { return none }
}

pub fn mistake_on(line: Line, section: Section) -> Mistake? {
  claim (result is none) == match section {
    :held => block_on(line) is not none
    :withheld => range_on(line) is not none
  }

  match section {
    :held => _ = read_block(line.text) catch mistake { return mistake }
    :withheld => _ = read_range(line.text) catch mistake { return mistake }
  }

  none
}

pub fn held_problems(form: Form) -> List<Problem> {
  claim result.is_empty()
    == ((any line in form.held { not line.is_unused() }) and every line in form.held {
      line.is_unused() or (block_on(line) is not none and not begins_with_address(line.note))
    })

  if form.held.all(line => line.is_unused()) {
    return [Problem { spot: :line(:held, 0), message: no_blocks_advice }]
  }

  var problems = List<Problem>()
  for at, line in form.held {
    if line.is_unused() { continue }
    if mistake_on(line, :held) is some(mistake) { problems.push(unreadable(:held, at, mistake)) }
    if begins_with_address(line.note) { problems.push(misleading_note(:held, at)) }
  }

  problems
}

pub fn withheld_problems(form: Form, blocks: [Prefix]) -> List<Problem> {
  claim result.is_empty() == every line in form.withheld {
    line.is_unused()
      or (range_on(line) is not none
        and not begins_with_address(line.note)
        and not (are_blocks_known(form) and misses(line, blocks)))
  }

  must_meet_blocks = are_blocks_known(form)
  var problems = List<Problem>()
  for at, line in form.withheld {
    if line.is_unused() { continue }
    if mistake_on(line, :withheld) is some(mistake) {
      problems.push(unreadable(:withheld, at, mistake))
    } else if must_meet_blocks and misses(line, blocks) {
      problems.push(Problem { spot: :line(:withheld, at), message: outside_advice })
    }

    if begins_with_address(line.note) { problems.push(misleading_note(:withheld, at)) }
  }

  problems
}

fn unreadable(section: Section, at: Size, mistake: Mistake) -> Problem {
  Problem { spot: :line(section, at), message: explain(mistake), fixes: suggest(mistake) }
}

fn misleading_note(section: Section, at: Size) -> Problem {
  Problem { spot: :note(section, at), message: note_advice }
}

// Until she has a block, and each one can be read, a range that seems to be outside may be right.
pub fn are_blocks_known(form: Form) -> Bool {
  form.held.any(line => not line.is_unused())
    and form.held.all(line => line.is_unused() or block_on(line) is not none)
}

// A range that misses the blocks is often a slip that leaves the real range unprotected.
fn misses(line: Line, blocks: [Prefix]) -> Bool {
  claim result == (range_on(line) is not none and not takes_from(blocks, line))

  range_on(line) is some(range) and not blocks.any(block => range.overlaps(block))
}
