#!/usr/bin/env node
// Reads the rulers back from their pixels, on screen and in a printed PDF.
import { papers, scale, withTab } from "./support/chromium.mjs";
import { formOf } from "./support/forms.mjs";

const form = formOf(
  ["198.18.0.0/21", "192.0.2.0/24", "203.0.113.0/25", "2001:db8::/32"],
  [
    "198.18.0.0/24",
    "198.18.2.128 - 198.18.3.255",
    "198.18.7.128/25",
    "192.0.2.0/24",
    "2001:db8:5802::/48",
  ],
);

// Each sixteenth of a ruler is plain (.), hatched (/), cross-hatched (x), or has a thin mark (|).
const expected = [
  "//..x///......x/",
  "////////////////",
  "xxxxxxxxxxxxxxxx",
  ".....|..........",
  "....//..........", // That thin mark, enlarged.
  ".", "/", "x", // The legend.
];

const screens = {
  desktop: { width: 1440, height: 1400 },
  phone: { width: 390, height: 2200 },
  dark: { width: 1200, height: 1400, media: { "prefers-color-scheme": "dark" } },
  "high-contrast": {
    width: 1200,
    height: 1400,
    media: { "prefers-color-scheme": "dark", "forced-colors": "active" },
  },
};

// A PDF has no elements to ask about, so this draws a magenta line by which to find each ruler. The
// line lies just above it, and moves nothing.
function markRulers() {
  for (const ruler of document.querySelectorAll(".paper .bar, .legend i")) {
    ruler.style.position = "relative";
    ruler.appendChild(document.createElement("span")).style.cssText = `
      position: absolute; inset: auto 0 100%; z-index: 9;
      border-top: 2px solid magenta; forced-color-adjust: none`;
  }

  document.querySelector(".paper").scrollIntoView();
}

function findRulers({ width, height, colorAt }) {
  function isMark(x, y) {
    const { red, green, blue } = colorAt(x, y);
    return red > 200 && green < 80 && blue > 200;
  }

  const rulers = [];
  for (let y = 0; y < height - 1; y++) {
    for (let x = 0; x < width; x++) {
      const left = x;
      while (x < width && isMark(x, y)) x++;
      const isLastRow = x - left > 10 * scale && !isMark((left + x) >> 1, y + 1);
      if (isLastRow) rulers.push({ left, width: x - left, top: y + 1 });
    }
  }

  return rulers;
}

// Looks along the top of a ruler, above its labels, to see which way the stripes slope.
function readShading(picture, left, right, top) {
  // Hatching is red or amber, and the lines between stretches are black.
  function isInk(x, y) {
    const { red, blue } = picture.colorAt(x, y);
    return red - blue > 60;
  }

  const [row, step] = [top + scale, 2 * scale];
  const columns = Array.from({ length: right - left - 2 * step }, (_, at) => left + step + at);
  const inked = columns.filter((x) => [0, scale, step].some((down) => isInk(x, row + down)));
  if (inked.length === 0) return ".";
  if (inked.at(-1) - inked[0] <= 5 * scale) return inked.length > 2 * scale ? "|" : "?";

  const stripes = columns.filter((x) => isInk(x, row));
  if (stripes.length > 0.75 * columns.length) return "?";
  const slopes = (across) =>
    stripes.filter((x) => isInk(x + across, row + step)).length > stripes.length / 4;
  if (!slopes(-step)) return "?";
  return slopes(step) ? "x" : "/";
}

function readRulers(picture) {
  return findRulers(picture).map(({ left, width, top }) => {
    const isLegend = width < 50 * scale;
    const length = isLegend ? 1 : 16;
    const edge = (at) => Math.round(left + (width * at) / length);
    const read = (_, at) => readShading(picture, edge(at), edge(at + 1), top);
    return Array.from({ length }, read).join("");
  });
}

await withTab(async (tab) => {
  async function open(screen) {
    await tab.setDevice(screen);
    await tab.openSaved(form);
    await tab.run(markRulers);
  }

  for (const [name, screen] of Object.entries(screens)) {
    await open(screen);
    await tab.expectToSee(name, readRulers, expected);
    for (const [size, paper] of Object.entries(papers)) {
      await open(screen);
      await tab.showPrintout(paper);
      await tab.expectToSee(`${name}-on-${size}`, readRulers, expected);
    }
  }
});
