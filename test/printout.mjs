#!/usr/bin/env node
// A printout is the same, whatever is open or showing on the screen.
import { ok } from "node:assert";
import { eventually, papers, withTab } from "./support/chromium.mjs";
import { formOf } from "./support/forms.mjs";

const form = formOf(["198.18.0.0/20"], ["198.18.5.0/24", "a draft"]);

await withTab(async (tab) => {
  async function click(label) {
    await tab.run((label) => {
      const controls = [...document.querySelectorAll("button, [role=menuitem]")];
      controls.find((it) => (it.ariaLabel ?? it.textContent.trim()) === label).click();
    }, label);
  }

  const focus = (selector) => tab.run((it) => document.querySelector(it).focus(), selector);

  // Each of these is known by some words that it puts on the screen.
  const distractions = {
    "Copy the letter": () => click("Copy as…"),
    "A blank letter": () => click("Start from"),
    "No reference": () => click("Letters"),
    "Delete this letter?": () => click("Delete"),
    "so nothing was added": () => tab.run(() => {
      const [chooser, chosen] = [document.querySelector("[type=file]"), new DataTransfer()];
      chosen.items.add(new File(["{}"], "empty.json"));
      chooser.files = chosen.files;
      chooser.dispatchEvent(new Event("change", { bubbles: true }));
    }),
    "Excluded by": () => click("Try 198.18.5.0/24"),
    "Permitted by": () => click("Try 198.18.4.0/24"),
    "· Withheld": async () => {
      const point = await tab.run(() => {
        const { x, y } = document.querySelector(".stretch.withheld").getBoundingClientRect();
        return { x: x + 5, y: y + 5 };
      });
      await tab.send("Input.dispatchMouseEvent", { type: "mouseMoved", ...point });
    },
    // Half a date gets a notice.
    Dismiss: async () => {
      await focus(".trial [type=date]");
      await tab.type("2");
      await focus(".trial input");
    },
  };

  async function open() {
    await tab.send("Input.dispatchMouseEvent", { type: "mouseMoved", x: 0, y: 0 });
    await tab.openSaved(form);
  }

  // A PDF has the time at which it was made.
  const print = async () => (await tab.print(papers.a4)).toString("latin1").replace(/D:\d+/g, "");

  await tab.setDevice({ width: 1440, height: 1400 });
  await tab.send("Emulation.setFocusEmulationEnabled", { enabled: true });
  await open();
  const [expected, spoiled] = [await print(), []];
  for (const [words, show] of Object.entries(distractions)) {
    await open();
    await show();
    await eventually(async () => ok((await tab.run(() => document.body.innerText)).includes(words)));
    if ((await print()) !== expected) spoiled.push(words);
  }

  ok(spoiled.length === 0, `the printout changes with: ${spoiled.join(", ")}`);
});
