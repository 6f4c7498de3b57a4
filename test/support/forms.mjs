// A form as the page saves it, which has nothing to fix unless one of these lines has.
export function formOf(held, withheld) {
  return {
    holder: { name: "Tarn Net", asn: "AS64501" },
    carrier: { name: "Haul", asn: "AS64502" },
    issued: "2027-01-08",
    starts: "2027-01-08",
    is_open_ended: true,
    signer: "Ada",
    held: held.map((text) => ({ text })),
    withheld: withheld.map((text) => ({ text })),
  };
}
