#!/usr/bin/env node
// Wherever the sheets break, the one that she signs has the whole sentence that names the letter.
import { deepStrictEqual } from "node:assert";
import { inflateSync } from "node:zlib";
import { papers, withTab } from "./support/chromium.mjs";
import { formOf } from "./support/forms.mjs";

// A PDF has no elements to ask about, so the sentence is printed in magenta and the line's label in
// cyan. Neither moves anything.
function markSignature() {
  const line = document.querySelector(".sign-here dt");
  const sentence = line.closest(".clause").querySelector(".wording");
  [sentence.style.color, line.style.color] = ["magenta", "cyan"];
  return sentence.textContent;
}

// What each sheet has of the two, leaving out the sheets with neither.
function readSheets(pdf) {
  const streams = pdf.toString("latin1").matchAll(/FlateDecode\s*\/Length (\d+)>> stream\n/g);
  const inks = { sentence: "1 0 1 rg", line: "0 1 1 rg" };
  return [...streams].map(({ 0: head, 1: length, index }) => {
    const drawing = inflateSync(pdf.subarray(index + head.length).subarray(0, Number(length)));
    return Object.keys(inks).filter((part) => drawing.includes(inks[part]));
  }).filter((parts) => parts.length > 0);
}

function letterWith({ addressLines, holder = "Holder Net", contact = "" }) {
  const address = Array(addressLines).fill("Mill Road").join("\n");
  return {
    ...formOf(["198.18.0.0/20"], ["198.18.5.0/24"]),
    holder: { name: holder, asn: "AS64501", address },
    carrier: { name: "Carrier Net", asn: "AS64502", address },
    reference: "LOA 17",
    contact,
  };
}

// Each longer address moves the box down by less than a fifth of its height, past a sheet's foot.
const letters = [
  ...Array.from({ length: 12 }, (_, addressLines) => letterWith({ addressLines })),
  letterWith({ addressLines: 2, holder: "Holder Net ".repeat(30).trim() }),
  letterWith({ addressLines: 2, contact: "This box is taller than a sheet. ".repeat(100) }),
];

await withTab(async (tab) => {
  for (const form of letters) {
    await tab.openSaved(form);
    deepStrictEqual(
      await tab.run(markSignature),
      `I am authorized to sign for ${form.holder.name} this letter to Carrier Net, ` +
        "dated 8 January 2027 (reference LOA 17).",
    );
    for (const [size, paper] of Object.entries(papers)) {
      const sheets = readSheets(await tab.print(paper));
      const fault = `letter ${letters.indexOf(form) + 1} on ${size} has ${JSON.stringify(sheets)}`;
      deepStrictEqual(sheets, [["sentence", "line"]], fault);
    }
  }
});
