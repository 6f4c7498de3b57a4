import time { Date }
import ./form { Form, Line }
import ./grant { Grant, Limits }
import ./letter { Letter }
import ./notation { read_prefix, read_range }
import ./problem { Spot }
import ./samples { Sample }

pub const today = Date { year: 2027, month: 1, day: 8 }

// What may stand between a first and a last address.
pub table Dash | text: Str {
  hyphen       | "-"
  en_dash      | "–"
  spaced       | " - "
  from_emails  | "\u{a0}–\u{a0}"
  wide         | "\u{a0}–\t "
}

// Each text is a list with spaces between its items.
pub fn grant_of(held: Str, withheld: Str, limits: Limits = Limits {}) -> Grant {
  Grant(
    held.words().list().map(word => read_prefix(word)),
    withheld.words().list().map(word => read_range(word)),
    limits,
  )
}

// The first sample, with these lines in place of its own.
pub fn form_of(held: [Str], withheld: [Str]) -> Form {
  Form {
    ..Sample.valley.form(today),
    held: List.filled_by(held.size, at => Line { text: held[at] }),
    withheld: List.filled_by(withheld.size, at => Line { text: withheld[at] }),
  }
}

// A finished letter that has been in force for nine months when a page test begins.
pub fn form_in_force() -> Form {
  Form {
    ..form_of(["198.18.0.0/20"], ["198.18.12.0/23"]),
    reference: "R1",
    issued: "2026-06-01",
    starts: "2026-06-01",
    ends: "2027-05-31",
  }
}

// A finished letter that holds one block, and withholds one range from it.
pub fn form_with_one_range() -> Form {
  var form = form_of(["198.18.0.0/20"], ["198.18.5.0/24"])
  form.holder.name = "Holder Net"
  form.carrier.name = "Carrier Net"
  form.reference = "LOA 17"
  form
}

// The same letter with a second range, and a note on each.
pub fn form_with_two_ranges() -> Form {
  Form {
    ..form_with_one_range(),
    withheld: [
      Line { text: "198.18.5.0/24", note: "County hospital" },
      Line { text: "198.18.12.0/23", note: "School district" },
    ],
  }
}

// Where the form's problems are.
pub fn spots(form: Form) -> List<Spot> { Letter(form).problems.map(problem => problem.spot) }
