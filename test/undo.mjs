#!/usr/bin/env node
// Edits, undoes and redoes at random, by every means, and compares the letter with a plain list of
// the versions that she has had. A page test can't reach the browser's own Undo and Redo.
import { deepStrictEqual } from "node:assert";
import { isDeepStrictEqual } from "node:util";
import { command, ctrl, eventually, shift, withTab } from "./support/chromium.mjs";
import { formOf } from "./support/forms.mjs";

const [sessions, stepsInSession] = [8, 60];
const form = formOf(["198.18.0.0/20"], ["198.18.5.0/24", "198.18.12.0/23"]);

const shortcuts = {
  undo: [["z", ctrl], ["z", command]],
  redo: [["Z", ctrl + shift], ["Z", command + shift], ["y", ctrl], ["y", command]],
};

// The same sessions are drawn on every run.
let seed = 1;
function below(count) {
  seed = (seed * 48271) % 0x7fffffff;
  return seed % count;
}

const oneOf = (choices) => choices[below(choices.length)];

// The letter as the editor's fields have it, and as it's printed.
function readLetter() {
  const fields = [...document.querySelectorAll(".editor :is(input, textarea, select)")];
  return {
    fields: fields.map((it) => (it.type === "checkbox" ? it.checked : it.value)),
    paper: document.querySelector(".paper").textContent,
  };
}

await withTab(async (tab) => {
  const fromMenu = (name) =>
    tab.send("Input.dispatchKeyEvent", { type: "rawKeyDown", commands: [name] });

  // Leaves the field that she's in, and goes to any match whose label starts with `label`. It's false
  // if there's none.
  const visit = (selector, label = "") => tab.run(([selector, label, pick]) => {
    const matches = [...document.querySelectorAll(selector)]
      .filter((it) => (it.ariaLabel ?? it.textContent.trim()).startsWith(label));
    document.activeElement.blur();
    matches[pick % matches.length]?.focus();
    return matches.length > 0;
  }, [selector, label, below(1000)]);

  const click = async (selector, label) =>
    (await visit(selector, label)) && tab.run(() => document.activeElement.click());

  const texts = ".editor :is(input:not([type=checkbox], [type=date]), textarea)";
  const edits = {
    type: async () => (await visit(texts)) && tab.type("x"),
    "type in a line": async () => (await visit(".editor li input")) && tab.type("1"),
    "type a date": async () => (await visit(".editor [type=date]")) && tab.type(`${2 + below(8)}`),
    choose: async () => (await visit(".editor select")) && tab.press("ArrowDown"),
    clear: async () => {
      if (!(await visit(oneOf([texts, ".editor li input"])))) return;
      for (const name of ["selectAll", "deleteBackward"]) await fromMenu(name);
    },
    "paste a list": async () => (await visit(".editor .addresses")) && tab.run(() => {
      const clipboardData = new DataTransfer();
      clipboardData.setData("text/plain", "198.18.10.0/24\tNorth\n198.18.11.0/24");
      const options = { clipboardData, bubbles: true, cancelable: true };
      document.activeElement.dispatchEvent(new ClipboardEvent("paste", options));
    }),
    tick: () => click(".editor [type=checkbox]"),
    "add a line": () => click("button", "Add a"),
    "remove a line": () => click("button", "Remove"),
  };

  // Each of these is given "undo" or "redo". A move takes one step through the versions, and a
  // standstill takes none.
  const key = (way) => tab.press(...oneOf(shortcuts[way]));
  const moves = {
    "by key": async (way) => {
      if (await tab.run(() => document.activeElement.matches(".trial input"))) await visit(texts);
      await key(way);
    },
    "by key, with no focus": async (way) => {
      await tab.run(() => document.activeElement.blur());
      await key(way);
    },
    "by button": (way) => click(`[aria-label=${way} i]`),
  };

  const standstills = {
    "from the menu": fromMenu,
    "by a script": (way) => tab.run((it) => document.execCommand(it), way),
    "in the trial": async (way) => {
      await visit(".trial input");
      await tab.type("1");
      for (let count = 0; count < 4; count++) await oneOf([key, fromMenu])(way);
    },
    "in a dialog": async (way) => {
      await click("button", oneOf(["Copy as…", "Delete"]));
      await eventually(() => tab.run(() => document.querySelector("dialog[open]").tagName));
      if (below(2)) await tab.run(() => document.activeElement.blur());
      for (const means of [key, fromMenu]) await means(way);
      await tab.press("Escape");
      await eventually(async () => deepStrictEqual(await visit("dialog[open]"), false));
    },
  };

  async function letter() {
    await tab.run(() => new Promise(requestAnimationFrame));
    return tab.run(readLetter);
  }

  await tab.setDevice({ width: 1200, height: 800 });
  await tab.send("Emulation.setFocusEmulationEnabled", { enabled: true });
  for (let session = 0; session < sessions; session++) {
    await tab.openSaved(form);
    const [versions, steps] = [[await letter()], []];
    let at = 0;
    async function expectVersion() {
      const found = await letter();
      if (!isDeepStrictEqual(found, versions[at])) console.error(`After: ${steps.join("; ")}`);
      deepStrictEqual(found, versions[at]);
    }

    while (steps.length < stepsInSession) {
      const kind = oneOf([edits, edits, moves, moves, standstills]);
      const [name, act] = oneOf(Object.entries(kind));
      const way = oneOf(["undo", "undo", "redo"]);
      steps.push(kind === edits ? name : `${way} ${name}`);
      await act(way);
      if (kind === edits) {
        const edited = await letter();
        if (!isDeepStrictEqual(edited, versions[at])) versions.splice(++at, Infinity, edited);
        continue;
      }

      const next = way === "undo" ? at - 1 : at + 1;
      if (kind === moves && next in versions) at = next;
      await expectVersion();
    }

    steps.push("reload");
    await tab.reload();
    await expectVersion();
  }
});
