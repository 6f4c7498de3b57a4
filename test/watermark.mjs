#!/usr/bin/env node
// Every printed sheet of a draft is marked, since any of them may be passed on alone.
import { papers, scale, withTab } from "./support/chromium.mjs";
import { formOf } from "./support/forms.mjs";

// The watermark covers some 20,000 of the page's pixels. Nothing else in its tint is solid.
const leastArea = 5_000 * scale * scale;

// The viewer shows white sheets on a dark ground, and this column runs down their left margins.
const margin = 75 * scale;

// Says of each sheet whether it has the watermark.
function readSheets({ width, height, colorAt }) {
  function isTinted(x, y) {
    const { red, green, blue } = colorAt(x, y);
    return red > 235 && red - green > 12 && Math.abs(green - blue) < 5 && green < 235;
  }

  const isPaper = (y) => colorAt(margin, y).green > 250;
  const areas = [];
  for (let y = 1; y < height; y++) {
    if (!isPaper(y)) continue;
    if (!isPaper(y - 1)) areas.push(0);
    for (let x = 2 * scale; x < width; x++) {
      if ([0, scale, 2 * scale].every((back) => isTinted(x - back, y))) areas[areas.length - 1]++;
    }
  }

  return areas.map((area) => area > leastArea);
}

await withTab(async (tab) => {
  for (const [name, range, expected] of [
    ["draft", "2001:db8:1::/32", [true, true]],
    ["finished", "2001:db8:1::/48", [false, false]],
  ]) {
    await tab.openSaved(formOf(["2001:db8::/32"], ["2001:db8:5::/48", range]));
    await tab.showPrintout(papers.a4, 3);
    await tab.expectToSee(name, readSheets, expected);
  }
});
