// Finds what has to be fixed in the parties, the dates, the signer and the reference.
import time { Date }
import unicode
import ./advice {
  asn_advice, backward_term_advice, date_advice, name_advice, no_reference_advice,
  other_carrier_advice, same_reference_advice,
}
import ./asn { read_asn }
import ./form { Field, Form }
import ./ink { can_be_seen, inked, is_visible }
import ./problem { Problem }

pub spec fn has_parties(form: Form) -> Bool {
  is_holder_asn_spared = form.origin == :carrier and unicode.trim(form.holder.asn).is_empty()
  can_be_seen(form.holder.name)
    and can_be_seen(form.carrier.name)
    and can_be_seen(form.signer)
    and read_asn(form.carrier.asn) is not none
    and (is_holder_asn_spared or read_asn(form.holder.asn) is not none)
}

pub spec fn has_dates(form: Form) -> Bool {
  Date.parse(form.issued) is not none
    and Date.parse(form.starts) is some(first)
    and (form.is_open_ended or (Date.parse(form.ends) is some(last) and first <= last))
}

// A replacement has a reference of its own, and is to the same carrier.
pub spec fn may_replace(form: Form, earlier: Form?) -> Bool {
  replaced = earlier else return true
  can_be_seen(form.reference)
    and unicode.name_key(inked(form.reference)) != unicode.name_key(inked(replaced.reference))
    and read_asn(form.carrier.asn) == read_asn(replaced.carrier.asn)
}

pub fn field_problems(form: Form, earlier: Form?) -> List<Problem> {
  claim result.is_empty() == (has_parties(form) and has_dates(form) and may_replace(form, earlier))

  Field.all.filter_map(field => Problem {
    spot: :field(field),
    message: complaint(form, field) else try replacement_complaint(form, try earlier, field),
  })
}

fn complaint(form: Form, field: Field) -> Text? {
  text = unicode.trim(form.text(field))
  match field {
    :holder_name | :carrier_name | :signer if not is_visible(form.text(field)) => name_advice
    // A holder whose routes start at the carrier needn't have an AS number.
    :holder_asn if text.is_empty() and form.origin == :carrier => none
    :holder_asn | :carrier_asn if read_asn(form.text(field)) is none => asn_advice
    :ends if form.is_open_ended => none
    :issued | :starts | :ends if Date.parse(form.text(field)) is none => date_advice
    :ends if ends_before_it_starts(form) => backward_term_advice
    else => none
  }
}

fn ends_before_it_starts(form: Form) -> Bool {
  Date.parse(form.starts) is some(first) and Date.parse(form.ends) is some(last) and last < first
}

fn replacement_complaint(form: Form, earlier: Form, field: Field) -> Text? {
  match field {
    :reference if not is_visible(form.reference) => no_reference_advice
    :reference if is_same_reference(form.reference, earlier.reference) => same_reference_advice
    :carrier_asn if read_asn(form.carrier.asn) != read_asn(earlier.carrier.asn) =>
      other_carrier_advice(earlier.carrier.asn)
    else => none
  }
}

fn is_same_reference(a: Str, b: Str) -> Bool {
  unicode.name_key(inked(a)) == unicode.name_key(inked(b))
}
