// The letter's clauses, and how they and their items are numbered.
import ./letter { Letter }

// These are in the order that they're printed. Only a replacement has `replaced`.
pub table Clause | title: Str {
  holder         | "The Holder"
  carrier        | "The Carrier"
  term           | "Term"
  authority      | "Authority"
  held           | "Blocks held"
  withheld       | "Ranges withheld"
  prefixes       | "Prefixes covered"
  smallest       | "Smallest pieces"
  replaced       | "Letter replaced"
  signature      | "Signature"
}

// A clause that has the same number in every letter. The signature moves down in a replacement.
pub type FixedClause = Clause where it != :signature

pub fn clauses(letter: Letter) -> List<Clause> {
  Clause.all.filter(clause => clause != :replaced or letter.earlier is not none)
}

pub fn Clause.number_in(self, letter: Letter) -> Int {
  if self == :signature { clauses(letter).size } else { @number() }
}

pub fn Clause.number(self) -> Int {
  proved require self != :signature

  Int(self) + 1
}

// The number of the clause's item at this position, such as "7.1".
pub fn Clause.item(self, at: Size) -> Text {
  proved require self != :signature
  claim if self == :held { result == "5.{at + 1}" }
  claim if self == :withheld { result == "6.{at + 1}" }
  claim if self == :prefixes { result == "7.{at + 1}" }

  "{@number()}.{at + 1}"
}
