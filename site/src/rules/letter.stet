// Reads a form, and finds the problems that keep its letter a draft.
import time { Date }
import unicode
import ./advice {
  asn_advice, backward_term_advice, date_advice, explain, name_advice, no_blocks_advice,
  no_reference_advice, note_advice, other_carrier_advice, outside_advice, same_reference_advice,
  suggest,
}
import ./asn { Asn, read_asn }
import ./form { Field, Form, Line, Section }
import ./grant { Grant }
import ./ink { can_be_seen, inked, is_visible }
import ./notation {
  Mistake, read_block, read_range, spells_block, spells_range, starts_with_address,
}
import ./prefix { Address, Prefix, covers }
import ./range { Range }

// `at` is the line's position in its section.
pub type Spot = field(Field) | line(section: Section, at: Size) | note(section: Section, at: Size)

pub data Problem { spot: Spot, message: Text, fixes: List<Text> = [] }

pub type Letter {
  pub readonly form: Form,
  pub readonly earlier: Form?,
  pub readonly grant: Grant,
  pub readonly problems: List<Problem>,
}
  // The grant has just the lines that could be read, as they were read.
  claim @grant.held == @form.held.filter_map(line => block_on(line))
  claim @grant.withheld == @form.withheld.filter_map(line => range_on(line))
  claim @grant.limits == @form.limits
  // Any other line that has something on it keeps the letter a draft.
  claim every line in @form.held {
    line.is_unused() or block_on(line) is not none or @problems.size > 0
  }
  claim every line in @form.withheld {
    line.is_unused() or range_on(line) is not none or @problems.size > 0
  }
  claim @problems.is_empty() == (is_finished(@form) and may_replace(@form, @earlier))
  // Nothing that she typed as withheld is ever granted.
  claim every route: Prefix {
    if @grant.allows(route) { is_clear_of_withheld(@form, route) }
  }
  // A letter that can be signed never prints a range that takes nothing from her blocks.
  claim every range in @grant.withheld {
    @problems.size > 0
      or any address: Address { range.has(address) and covers(@grant.held, address) }
  }

// Whether the route has no address of any range that's typed in the form.
pub spec fn is_clear_of_withheld(form: Form, route: Prefix) -> Bool {
  every line in form.withheld {
    every range: Range {
      if spells_range(line.text, range) {
        every address: Address { not (range.has(address) and route.contains(address)) }
      }
    }
  }
}

pub spec fn is_bare(line: Line) -> Bool { line.text.is_blank() and line.note.is_blank() }

pub spec fn takes_from(blocks: [Prefix], line: Line) -> Bool {
  range_on(line) is some(range)
    and any address: Address { range.has(address) and covers(blocks, address) }
}

pub spec fn is_finished(form: Form) -> Bool {
  blocks = form.held.filter_map(line => block_on(line))
  (any line in form.held { block_on(line) is not none })
    and (every line in form.held { is_bare(line) or block_on(line) is not none })
    and (every line in form.withheld { is_bare(line) or takes_from(blocks, line) })
    and (every line in form.held { is_bare(line) or not has_address_for_note(line) })
    and (every line in form.withheld { is_bare(line) or not has_address_for_note(line) })
    and has_parties(form)
    and has_dates(form)
}

pub spec fn has_parties(form: Form) -> Bool {
  is_holder_asn_spared = form.origin == :carrier and unicode.trim(form.holder.asn).is_empty()
  can_be_seen(form.holder.name)
    and can_be_seen(form.carrier.name)
    and can_be_seen(form.signer)
    and read_asn(form.carrier.asn) is not none
    and (is_holder_asn_spared or read_asn(form.holder.asn) is not none)
}

pub spec fn has_dates(form: Form) -> Bool {
  Date.parse(form.issued) is not none
    and Date.parse(form.starts) is some(first)
    and (form.is_open_ended or (Date.parse(form.ends) is some(last) and first <= last))
}

// A replacement has a reference of its own, and is to the same carrier.
pub spec fn may_replace(form: Form, earlier: Form?) -> Bool {
  replaced = earlier else return true
  can_be_seen(form.reference)
    and unicode.name_key(inked(form.reference)) != unicode.name_key(inked(replaced.reference))
    and read_asn(form.carrier.asn) == read_asn(replaced.carrier.asn)
}

pub fn Letter.new(form: Form, earlier: Form? = none) -> Letter {
  claim result.form == form and result.earlier == earlier

  held = form.held.filter_map(line => block_on(line))
  withheld = form.withheld.filter_map(line => range_on(line))
  problems = line_problems(form, :held, held)
    + line_problems(form, :withheld, held)
    + field_problems(form, earlier)
  prove every range in withheld {
    any line in form.withheld { not is_bare(line) and range_on(line) == range }
  }

  Letter { form, earlier, grant: Grant(held, withheld, form.limits), problems }
}

pub fn Letter.is_draft(self) -> Bool {
  claim result != (is_finished(@form) and may_replace(@form, @earlier))

  // The harm to rule out is a signed letter with a blank in it, where anyone could write a name.
  claim if @form.holder.name.is_blank()
      or @form.carrier.name.is_blank()
      or @form.signer.is_blank() {
    result
  }

  // Nor may a signed letter revoke another carrier's, or seem to revoke itself.
  claim if @earlier is some(replaced) and not result {
    read_asn(@form.carrier.asn) is some(carrier)
      and read_asn(replaced.carrier.asn) == carrier
      and @form.reference != replaced.reference
  }

  @problems.size > 0
}

// The letter that this one replaces, as it stood.
pub fn Letter.replaced(self) -> Letter? {
  claim result?.form == @earlier

  Letter(try @earlier)
}

pub fn Letter.problem_at(self, spot: Spot) -> Problem? {
  @problems.first_where(problem => problem.spot == spot)
}

pub fn Letter.origin(self) -> Asn? {
  read_asn(if @form.origin == :holder { @form.holder.asn } else { @form.carrier.asn })
}

pub fn block_on(line: Line) -> Prefix? {
  claim every block: Prefix { (result == block) == spells_block(line.text, block) }

  read_block(line.text) catch _ { return none }
}

pub fn range_on(line: Line) -> Range? {
  claim every range: Range { (result == range) == spells_range(line.text, range) }

  read_range(line.text) catch _ { return none }
}

pub fn mistake_on(line: Line, section: Section) -> Mistake? {
  match section {
    :held => _ = read_block(line.text) catch mistake { return mistake }
    :withheld => _ = read_range(line.text) catch mistake { return mistake }
  }

  none
}

// Until she has a block, and each one can be read, a range that seems to be outside may be right.
pub fn are_blocks_known(form: Form) -> Bool {
  form.held.any(line => not line.is_unused())
    and form.held.all(line => line.is_unused() or block_on(line) is not none)
}

// A range that misses the blocks is often a slip that leaves the real range unprotected.
fn misses(line: Line, blocks: [Prefix]) -> Bool {
  claim result == (range_on(line) is not none and not takes_from(blocks, line))

  range_on(line) is some(range) and not blocks.any(block => range.overlaps(block))
}

// A second address in a pasted row becomes its note, and would be printed as if it counted.
pub fn has_address_for_note(line: Line) -> Bool { starts_with_address(inked(line.note)) }

fn line_problems(form: Form, section: Section, blocks: [Prefix]) -> List<Problem> {
  claim every line in form.lines(section) {
    line.is_unused() or mistake_on(line, section) is none or result.size > 0
  }

  claim result.is_empty()
    == ((section == :withheld or any line in form.held { not line.is_unused() })
      and every line in form.lines(section) {
        line.is_unused()
          or (mistake_on(line, section) is none
            and not has_address_for_note(line)
            and not (section == :withheld and are_blocks_known(form) and misses(line, blocks)))
      })

  if section == :held and form.held.all(line => line.is_unused()) {
    return [Problem { spot: :line(:held, 0), message: no_blocks_advice }]
  }

  must_meet_blocks = section == :withheld and are_blocks_known(form)
  var problems = List<Problem>()
  for at, line in form.lines(section) {
    if line.is_unused() { continue }
    spot: Spot = :line(section, at)
    if mistake_on(line, section) is some(mistake) {
      problems.push(Problem { spot, message: explain(mistake), fixes: suggest(mistake) })
    } else if must_meet_blocks and misses(line, blocks) {
      problems.push(Problem { spot, message: outside_advice })
    }

    if has_address_for_note(line) {
      problems.push(Problem { spot: :note(section, at), message: note_advice })
    }
  }

  problems
}

fn field_problems(form: Form, earlier: Form?) -> List<Problem> {
  claim result.is_empty() == (has_parties(form) and has_dates(form) and may_replace(form, earlier))

  Field.all.filter_map(field => Problem {
    spot: :field(field),
    message: complaint(form, field) else try replacement_complaint(form, try earlier, field),
  })
}

fn complaint(form: Form, field: Field) -> Text? {
  text = unicode.trim(form.text(field))
  match field {
    :holder_name | :carrier_name | :signer if not is_visible(form.text(field)) => name_advice
    // A holder whose routes start at the carrier needn't have an AS number.
    :holder_asn if text.is_empty() and form.origin == :carrier => none
    :holder_asn | :carrier_asn if read_asn(form.text(field)) is none => asn_advice
    :ends if form.is_open_ended => none
    :issued | :starts | :ends if Date.parse(form.text(field)) is none => date_advice
    :ends if ends_before_it_starts(form) => backward_term_advice
    else => none
  }
}

fn replacement_complaint(form: Form, earlier: Form, field: Field) -> Text? {
  match field {
    :reference if not is_visible(form.reference) => no_reference_advice
    :reference if is_same_reference(form.reference, earlier.reference) => same_reference_advice
    :carrier_asn if read_asn(form.carrier.asn) != read_asn(earlier.carrier.asn) =>
      other_carrier_advice(earlier.carrier.asn)
    else => none
  }
}

fn is_same_reference(a: Str, b: Str) -> Bool {
  unicode.name_key(inked(a)) == unicode.name_key(inked(b))
}

fn ends_before_it_starts(form: Form) -> Bool {
  Date.parse(form.starts) is some(first) and Date.parse(form.ends) is some(last) and last < first
}
