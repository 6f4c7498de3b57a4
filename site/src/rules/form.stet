// Everything that the engineer has entered, exactly as she typed it. This is all that's saved.
import json { Json }
import time { Date }
import ./grant { Limits }

pub data Party { name: Text = "", asn: Text = "", address: Text = "" }

// Whose AS number the routes start from.
pub type Origin = holder | carrier

pub table Section | noun: Str {
  held            | "Block"
  withheld        | "Range"
}

pub data Line { text: Text = "", note: Text = "" }

pub data Form {
  holder: Party = Party {},
  carrier: Party = Party {},
  origin: Origin = :holder,
  reference: Text = "",
  issued: Text = "",
  starts: Text = "",
  ends: Text = "",
  is_open_ended: Bool = false,
  held: List<Line> = [],
  withheld: List<Line> = [],
  limits: Limits = Limits {},
  signer: Text = "",
  signer_title: Text = "",
  contact: Text = "",
}

pub Form is Json

// One of her letters, as it's kept. `earlier` is the letter that it replaces, as that stood then.
pub data SavedLetter { form: Form, earlier: Form? = none }

// A file always says whether it replaces a letter, so that it can't lose that unnoticed.
pub SavedLetter is Json { writes_null = true }

// The fields that hold one piece of text.
pub table Field   | label: Str {
  holder_name     | "Holder"
  holder_asn      | "Holder's AS"
  holder_address  | "Holder's address"
  carrier_name    | "Carrier"
  carrier_asn     | "Carrier's AS"
  carrier_address | "Carrier's address"
  reference       | "Reference"
  issued          | "Date of letter"
  starts          | "First day"
  ends            | "Last day"
  signer          | "Signed by"
  signer_title    | "Job title"
  contact         | "Contact"
}

pub fn Form.text(self, field: Field) -> edit Text {
  match field {
    :holder_name => @holder.name
    :holder_asn => @holder.asn
    :holder_address => @holder.address
    :carrier_name => @carrier.name
    :carrier_asn => @carrier.asn
    :carrier_address => @carrier.address
    :reference => @reference
    :issued => @issued
    :starts => @starts
    :ends => @ends
    :signer => @signer
    :signer_title => @signer_title
    :contact => @contact
  }
}

pub fn Form.lines(self, section: Section) -> edit List<Line> {
  match section {
    :held => @held
    :withheld => @withheld
  }
}

// A line that was added and never filled in doesn't count.
pub fn Line.is_unused(self) -> Bool { @text.is_blank() and @note.is_blank() }

pub fn SavedLetter.for_another_carrier(self) -> SavedLetter {
  SavedLetter { form: Form { ..@form, carrier: Party {}, reference: "" } }
}

pub fn SavedLetter.replacement(self, today: Date) -> SavedLetter {
  SavedLetter {
    form: Form { ..@form, reference: "", issued: "{today}", starts: "{today}" },
    earlier: @form,
  }
}
