import ./helpers { form_in_force, spots, today }
import ./letter { Letter }
import ./problem { Spot }
import ./samples { Sample }

fn with_text(field: Field, text: Str) -> Form {
  var form = Sample.valley.form(today)
  form.text(field) = text
  form
}

test "the term may be one day, but can't run backward" {
  expect spots(with_text(:ends, "2027-01-08")) == []
  form = with_text(:ends, each("2027-01-07", "2027-02-30", ""))
  expect spots(form) == [:field(:ends)]
  expect spots(Form { ..form, is_open_ended: true }) == []
}

test "the holder needs an AS number only to originate, but it can't be a bad one" {
  expect spots(with_text(:holder_asn, "")) == [:field(:holder_asn)]
  expect spots(Form { ..with_text(:holder_asn, ""), origin: :carrier }) == []
  expect spots(Form { ..with_text(:holder_asn, "AS0"), origin: :carrier }) == [:field(:holder_asn)]
}

test "a name that can't be seen is missing" {
  field = each(Field.holder_name, Field.carrier_name, Field.signer)
  expect spots(with_text(field, each("\u{200b}", " \u{200e} ", "\u{ad}"))) == [:field(field)]
}

fn replacement_spots(earlier_reference: Str, reference: Str, carrier_asn: Str) -> List<Spot> {
  var form = Form { ..form_in_force(), reference }
  form.carrier.asn = carrier_asn
  letter = Letter(form, earlier: Form { ..form_in_force(), reference: earlier_reference })
  letter.problems.map(problem => problem.spot)
}

test replacement_spots {
  "R1", "R2", " as 064510"           => []
  "R1", "R 1", "64510"               => []
  "", "R1", "64510"                  => []
  "", "", "64510"                    => [:field(:reference)]
  "R1", "\u{200b} ", "64510"         => [:field(:reference)]
  " R1", "r1\u{a0}\u{200b}", "64510" => [:field(:reference)]
  "Été", "éTE\u{301}", "64510"       => [:field(:reference)]
  "R1", "R2", "64511"                => [:field(:carrier_asn)]
  "R1", "R2", ""                     => [:field(:carrier_asn)]
  "R1", "R1", "x"                    => [:field(:carrier_asn), :field(:reference)]
}
