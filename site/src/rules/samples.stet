// Letters to start from. The firms are invented, and their addresses and AS numbers come from
// ranges that are set aside for documentation and testing.
import time { Date }
import ./form { Form, Line, Party }

pub table Sample | title: Str {
  valley         | "A valley network with three exceptions"
  island         | "An island co-op with an awkward range"
  messy          | "A hurried draft with three mistakes"
  blank          | "A blank letter"
}

pub fn Sample.form(self, today: Date) -> Form {
  match self {
    :valley => valley(today)
    :island => island(today)
    :messy => messy(today)
    :blank => blank(today)
  }
}

fn blank(today: Date) -> Form {
  ends = today.plus_months(12)?.plus_days(-1) else today
  Form { issued: "{today}", starts: "{today}", ends: "{ends}", held: [Line {}] }
}

fn valley(today: Date) -> Form {
  Form {
    ..blank(today),
    holder: Party {
      name: "Alder Valley Fiber",
      asn: "AS64500",
      address: "14 Mill Race Road\nAlder Falls",
    },
    carrier: Party {
      name: "Longwater Transit",
      asn: "AS64510",
      address: "900 Cable Street\nPort Meridian",
    },
    reference: "AVF-LOA-017",
    held: [
      Line { text: "198.18.0.0/20", note: "Subscribers" },
      Line { text: "2001:db8::/40", note: "Whole network" },
    ],
    withheld: [
      Line { text: "198.18.5.0/24", note: "County hospital" },
      Line { text: "198.18.12.0/23", note: "School district" },
      Line { text: "2001:db8:a4::/46", note: "County hospital" },
    ],
    signer: "Imogen Okafor",
    signer_title: "Network Engineer",
    contact: "noc@aldervalley.example",
  }
}

fn island(today: Date) -> Form {
  Form {
    ..blank(today),
    holder: Party {
      name: "Skerry Isles Wireless Co-op",
      address: "The Old Net Store\nNorth Skerry",
    },
    carrier: Party { name: "Fathom Subsea", asn: "AS64505", address: "2 Landing Quay\nKelphaven" },
    origin: :carrier,
    reference: "Circuit FS-2291",
    is_open_ended: true,
    held: [
      Line { text: "198.19.64.0/22", note: "North island" },
      Line { text: "198.19.68.0/23", note: "South island" },
      Line { text: "198.19.70.0/23", note: "Ferries and harbor" },
    ],
    withheld: [Line { text: "198.19.66.40 – 198.19.66.95", note: "Coast guard" }],
    signer: "Freya Linklater",
    signer_title: "Technical Secretary",
    contact: "freya@skerry.example",
  }
}

fn messy(today: Date) -> Form {
  Form {
    ..valley(today),
    reference: "AVF-LOA-018",
    held: [
      Line { text: "198.18.0.0/20", note: "Subscribers" },
      Line { text: "198.18.34.0/22", note: "Bought last spring" },
      Line { text: "203.0.113/24", note: "Servers" },
    ],
    withheld: [Line { text: "198.18.6.255 – 198.18.5.0", note: "County hospital" }],
  }
}
