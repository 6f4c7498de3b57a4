// A form as it has been read: what it grants, and the problems that keep it a draft.
import ./asn { Asn, read_asn }
import ./field_checks { field_problems, has_dates, has_parties, may_replace }
import ./form { Form }
import ./grant { Grant }
import ./line_checks { block_on, held_problems, is_bare, range_on, takes_from, withheld_problems }
import ./mention { begins_with_address }
import ./notation { spells_range }
import ./prefix { Address, Prefix, covers }
import ./problem { Problem, Spot }
import ./range { Range }

pub type Letter {
  pub readonly form: Form,
  pub readonly earlier: Form?,
  pub readonly grant: Grant,
  pub readonly problems: List<Problem>,
}
  // The grant has just the lines that could be read, as they were read.
  claim @grant.held == @form.held.filter_map(line => block_on(line))
  claim @grant.withheld == @form.withheld.filter_map(line => range_on(line))
  claim @grant.limits == @form.limits
  // Any other line that has something on it keeps the letter a draft, as does a field to fix.
  claim @problems.is_empty() == (is_finished(@form) and may_replace(@form, @earlier))
  // Nothing that she typed as withheld is ever granted.
  claim every route: Prefix {
    if @grant.allows(route) { is_clear_of_withheld(@form, route) }
  }
  // A letter that can be signed never prints a range that takes nothing from her blocks.
  claim every range in @grant.withheld {
    @problems.size > 0
      or any address: Address { range.has(address) and covers(@grant.held, address) }
  }

// Whether the route has no address of any range that's typed in the form.
pub spec fn is_clear_of_withheld(form: Form, route: Prefix) -> Bool {
  every line in form.withheld {
    every range: Range {
      if spells_range(line.text, range) {
        every address: Address { not (range.has(address) and route.contains(address)) }
      }
    }
  }
}

pub spec fn is_finished(form: Form) -> Bool {
  blocks = form.held.filter_map(line => block_on(line))
  (any line in form.held { block_on(line) is not none })
    and (every line in form.held { is_bare(line) or block_on(line) is not none })
    and (every line in form.withheld { is_bare(line) or takes_from(blocks, line) })
    and (every line in form.held { is_bare(line) or not begins_with_address(line.note) })
    and (every line in form.withheld { is_bare(line) or not begins_with_address(line.note) })
    and has_parties(form)
    and has_dates(form)
}

pub fn Letter.new(form: Form, earlier: Form? = none) -> Letter {
  claim result.form == form and result.earlier == earlier

  held = form.held.filter_map(line => block_on(line))
  withheld = form.withheld.filter_map(line => range_on(line))
  problems = held_problems(form) + withheld_problems(form, held) + field_problems(form, earlier)
  prove every range in withheld {
    any line in form.withheld { not is_bare(line) and range_on(line) == range }
  }

  prove every line in form.withheld { problems.size > 0 or is_bare(line) or takes_from(held, line) }

  prove every range in withheld {
    problems.size > 0 or any address: Address { range.has(address) and covers(held, address) }
  }

  Letter { form, earlier, grant: Grant(held, withheld, form.limits), problems }
}

pub fn Letter.is_draft(self) -> Bool {
  claim result != (is_finished(@form) and may_replace(@form, @earlier))

  // The harm to rule out is a signed letter with a blank in it, where anyone could write a name.
  claim if @form.holder.name.is_blank()
      or @form.carrier.name.is_blank()
      or @form.signer.is_blank() {
    result
  }

  // Nor may a signed letter revoke another carrier's, or seem to revoke itself.
  claim if @earlier is some(replaced) and not result {
    read_asn(@form.carrier.asn) is some(carrier)
      and read_asn(replaced.carrier.asn) == carrier
      and @form.reference != replaced.reference
  }

  @problems.size > 0
}

// The letter that this one replaces, as it stood.
pub fn Letter.replaced(self) -> Letter? {
  claim result?.form == @earlier

  Letter(try @earlier)
}

pub fn Letter.problem_at(self, spot: Spot) -> Problem? {
  @problems.first_where(problem => problem.spot == spot)
}

pub fn Letter.origin(self) -> Asn? {
  read_asn(if @form.origin == :holder { @form.holder.asn } else { @form.carrier.asn })
}
