import ./form { Form, Line }
import ./helpers { form_of }

test "a line that can't be read is quoted, and takes no number" {
  letter = Letter(form_of(["198.18.0.0/22"], ["198.18.1.0/23", "", "198.18.2.0/24"]))
  expect withheld_items(letter)
    == [Item { number: "6.1", text: "198.18.2.0/24", note: "", amount: "256 addresses" }]
  expect unread_lines(letter, :withheld)
    == ["“198.18.1.0/23” can't be used as written, and isn't counted as withheld."]
}

test "a note stays with its own line, when others are left out" {
  lines: List<Line> = [
    Line { text: "198.18.1.0/23", note: "Misaligned" },
    Line { text: "198.18.2.0/24", note: "North" },
    Line {},
    Line { text: "198.18.3.0/24", note: "South" },
  ]
  letter = Letter(Form { held: lines, withheld: lines[1..] })
  for items in [held_items(letter), withheld_items(letter)] {
    expect items.map(item => "{item.text} {item.note}")
      == ["198.18.2.0/24 North", "198.18.3.0/24 South"]
  }
}
