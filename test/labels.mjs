#!/usr/bin/env node
// Each label on a ruler is whole, inside its own stretch and on top of all else, or it's left out
// because it can't fit.
import { deepStrictEqual, ok } from "node:assert";
import { withTab } from "./support/chromium.mjs";
import { formOf } from "./support/forms.mjs";

const slivers = (count, range) => Array.from({ length: count }, (_, at) => range(at + 1));
const hex = (number) => number.toString(16);

// These have item numbers of up to three digits, and thin hatching just before stretches of each kind.
const forms = [
  formOf(["2001:db8::/32"], slivers(12, (n) => `2001:db8:${hex(n * 0x1300 + 5)}::/48`)),
  formOf(["2001:db8::/32"], slivers(15, (n) => `2001:db8:${hex(n * 0x1000 - 0x801)}::/48`)),
  formOf(["2001:db8::/116"], slivers(7, (n) => `2001:db8::${hex(n * 0x200 - 0x81)}/128`)),
  formOf(["198.18.0.0/19"], slivers(15, (n) => `198.18.${n * 2 - 1}.255 - 198.18.${n * 2}.255`)),
];

// This has over a thousand entries, and so is slow to lay out. It's only tried on paper.
const longest = formOf(["2001:db8::/32"], slivers(12, (n) => `2001:db8:${hex(n * 0x1300)}::/128`));

// A sheet's width is that inside its margins, for A4 and for US Letter.
const sheets = [687, 710].map((width) => ({ width, type: "print" }));
const windows = [320, 390, 660, 800, 960, 1200, 1440].map((width) => ({ width, type: "screen" }));

// The page's own font depends on the machine, so a wider one is tried too.
const fonts = ["", "Verdana, 'DejaVu Sans'"];

// Puts a trial's marker across the first stretch's label.
function tryRoute() {
  const field = document.querySelector(".trial input");
  const [, route] = document.querySelector(".stretch").ariaLabel.split(" ");
  field.value = route.replace(/\d+$/, (length) => Number(length) + 2);
  field.dispatchEvent(new Event("input", { bubbles: true }));
}

function readLabels(font) {
  document.documentElement.style.setProperty("--font-sans", font);
  for (const marker of document.querySelectorAll(".marker")) marker.style.pointerEvents = "auto";
  const pen = document.createElement("canvas").getContext("2d");
  const [narrowest, tolerance] = [1.15 * 16, 0.1];
  const faults = [];
  let shown = 0;
  for (const stretch of document.querySelectorAll(".stretch")) {
    const room = stretch.getBoundingClientRect().width - stretch.clientLeft;
    const number = stretch.querySelector("b");
    const isShown = number?.checkVisibility();
    if (!isShown && room < narrowest) continue;
    const label = number.parentElement;
    const lines = [number.firstChild, label.lastChild];
    const fault = (what) => faults.push(`${label.textContent} ${what}`);
    if (!isShown) {
      const widths = lines.map((line) => {
        const { fontWeight, fontSize, fontFamily } = getComputedStyle(line.parentElement);
        pen.font = `${fontWeight} ${fontSize} ${fontFamily}`;
        return pen.measureText(line.data.trim()).width;
      });
      if (Math.max(...widths) < room - tolerance) fault("is left out, but would fit");
      continue;
    }

    shown++;
    stretch.scrollIntoView({ block: "center", behavior: "instant" });
    const { right } = stretch.getBoundingClientRect();
    for (const line of lines) {
      const range = new Range();
      range.selectNodeContents(line);
      const ink = range.getBoundingClientRect();
      if (ink.left < right - room - tolerance || ink.right > right + tolerance) fault("sticks out");
      for (let x = Math.ceil(ink.left); x < ink.right - 1; x += 2) {
        if (label.contains(document.elementFromPoint(x, ink.top + ink.height / 2))) continue;
        fault("is covered");
        break;
      }
    }
  }

  return { shown, faults };
}

await withTab(async (tab) => {
  for (const form of [...forms, longest]) {
    await tab.openSaved(form);
    await tab.run(tryRoute);
    for (const { width, type } of form === longest ? sheets : [...sheets, ...windows]) {
      await tab.setDevice({ width, height: 900, type });
      for (const font of fonts) {
        const { shown, faults } = await tab.run(readLabels, font);
        const where = `${form.withheld[0].text}, in ${type} at ${width} pixels, in "${font}"`;
        deepStrictEqual(faults, [], `${where}: ${faults.join(", ")}`);
        ok(shown > 0 || width < 687, `${where}: no label is shown`);
      }
    }
  }
});
