import time { Date }
import ./form { Form, Line }
import ./grant { Grant, Limits }
import ./notation { read_prefix, read_range }
import ./samples { Sample }

pub const today = Date { year: 2027, month: 1, day: 8 }

// Each text is a list with spaces between its items.
pub fn grant_of(held: Str, withheld: Str, limits: Limits = Limits {}) -> Grant {
  Grant(
    held.words().list().map(word => read_prefix(word)),
    withheld.words().list().map(word => read_range(word)),
    limits,
  )
}

// The first sample, with these lines in place of its own.
pub fn form_of(held: [Str], withheld: [Str]) -> Form {
  Form {
    ..Sample.valley.form(today),
    held: List.filled_by(held.size, at => Line { text: held[at] }),
    withheld: List.filled_by(withheld.size, at => Line { text: withheld[at] }),
  }
}

// A finished letter that has been in force for nine months when a page test begins.
pub fn r1() -> Form {
  Form {
    ..form_of(["198.18.0.0/20"], ["198.18.12.0/23"]),
    reference: "R1",
    issued: "2026-06-01",
    starts: "2026-06-01",
    ends: "2027-05-31",
  }
}

// A finished letter that withholds two ranges, each with a note.
pub fn loa_17() -> Form {
  var form = form_of(["198.18.0.0/20"], ["198.18.5.0/24", "198.18.12.0/23"])
  form.holder.name = "Holder Net"
  form.carrier.name = "Carrier Net"
  form.reference = "LOA 17"
  form.withheld[0].note = "County hospital"
  form.withheld[1].note = "School district"
  form
}

// A finished letter that holds one block, and withholds one range from it.
pub fn form_with_one_range() -> Form {
  var form = form_of(["198.18.0.0/20"], ["198.18.5.0/24"])
  form.holder.name = "Holder Net"
  form.carrier.name = "Carrier Net"
  form.reference = "LOA 17"
  form
}
