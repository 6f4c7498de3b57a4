import ./form { Form }
import ./helpers { form_in_force }

test "whatever she has typed is read back from its file" (form: Form, is_replacement: Bool) {
  saved = SavedLetter { form, earlier: if is_replacement { form_in_force() } else { none } }
  expect read_file(file_text(saved)) == saved
}

// Files like this one have been saved, so it has to go on being read.
const kept = `
  {"earlier": null, "form": {
  "holder": {"name": "Tarn", "asn": "as1 ", "address": "1 Lane\nTown"},
  "carrier": {"name": "Haul", "asn": "x", "address": ""}, "origin": "carrier", "reference": "",
  "issued": "2027-03-01", "starts": "", "ends": "", "is_open_ended": true,
  "held": [{"text": "198.18.1.0/20", "note": "Café"}], "withheld": [],
  "limits": {"ipv6": 48, "ipv4": 22}, "signer": "Ada", "signer_title": "", "contact": ""}}
  `

test "a file's spacing and order don't matter" {
  saved = read_file(kept) else panic("the file is whole")
  expect saved.form.held[0].text == "198.18.1.0/20" and saved.form.limits.ipv4 == 22
  expect file_name(saved) == "Letter Haul.json"
}

test "a file with a field that's missing, repeated, unknown or out of range is refused" {
  (whole, damaged) = each(
    (`"earlier": null, `, ""),
    (`"withheld": [],`, ""),
    (`, "note": "Café"`, ""),
    (`, "ipv4": 22`, ""),
    (`"withheld": []`, `"withheld": null`),
    (`"withheld": []`, `"withheld": [], "withheld": []`),
    (`"withheld": []`, `"withheld": [], "problems": []`),
    (`"ipv4": 22`, `"ipv4": 33`),
    (`""}}`, `""}} {}`),
  )

  expect read_file(kept.replace(whole, damaged)) is none
}

expect read_file(each("", "\{}", "null", "[]", `{"form": {}}`, "[".repeat(100_000))) is none

test "a file that's cut short anywhere is refused" {
  text = file_text(SavedLetter { form: form_in_force(), earlier: form_in_force() })
  for size in 0..text.size { expect read_file(text[..size]) is none }
}

test "a file whose earlier letter is a draft is refused" {
  earlier = helpers.form_of(["198.18.1.0/20"], [])
  expect read_file(file_text(SavedLetter { form: form_in_force(), earlier })) is none
}
