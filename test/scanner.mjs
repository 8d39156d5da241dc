#!/usr/bin/env node
// A scanner doesn't wait for the page between keys, as a page test does.
import assert from "node:assert/strict";
import { test } from "node:test";
import { withTab } from "./support/chromium.mjs";

// Sends every key at once, and then Enter.
function scan(tab, text) {
  return Promise.all([...text, "\r"].flatMap(char => ["keyDown", "keyUp"].map(type =>
    tab.send("Input.dispatchKeyEvent", { type, key: char === "\r" ? "Enter" : char, text: char }))));
}

const all = (tab, selector, property) =>
  tab.run(`[...document.querySelectorAll("${selector}")].map(it => it.${property})`);

test("a serial that's scanned straight after Next unit loses no key", () => withTab(async tab => {
  await tab.visit("/");
  await tab.click("Serial");
  await scan(tab, "b203");
  for (const label of ["Left glove", "Device", "Cart", "Next unit"]) await tab.click(label);
  await scan(tab, "SN-0007");
  await tab.click("Device");

  // Here even the N that begins the unit comes at that speed.
  await scan(tab, "nb205");
  await tab.click("Finish and see the report");
  assert.match(await tab.until(`document.querySelector(".report")?.innerText`), / 5 steps in /);
  assert.deepEqual(await all(tab, ".serial textarea", "value"), ["b203", "SN-0007", "b205"]);
  assert.deepEqual(await all(tab, ".holds", "innerText"), ["Hold 1 of 2 units: 2."]);
}));
