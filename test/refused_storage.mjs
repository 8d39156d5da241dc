#!/usr/bin/env node
// What the page says and does while the browser refuses to open its storage.
import assert from "node:assert/strict";
import { test } from "node:test";
import { withTab } from "./support/chromium.mjs";

const warning = "Your saved reports can't be read just now. Try reloading.";
const saysGone = /no reports|No such report|was deleted|Nothing here/;
const reports = "/?screen=reports";

const refuse = `() => { throw new DOMException("", "SecurityError") }`;
const refusals = {
  "opening throws": `IDBFactory.prototype.open = ${refuse}`,
  "opening fails later": `{
    const open = IDBFactory.prototype.open;
    IDBFactory.prototype.open = function (name) {
      const request = open.call(this, name, 1e9);
      request.addEventListener("upgradeneeded", event => {
        event.stopImmediatePropagation();
        request.transaction.abort();
      });
      return request;
    };
  }`,
  "reading throws": `IDBDatabase.prototype.transaction = ${refuse}`,
  "there's no storage": `for (const name of ["indexedDB", "localStorage", "sessionStorage"]) {
    Object.defineProperty(window, name, { get: ${refuse} });
  }`,
};

// Gives the report's address.
async function finishObservation(tab) {
  for (const label of ["Observe", "Clean both", "Finish and see the report"]) await tab.click(label);
  await tab.saved();
  return "/" + await tab.until(`location.search.includes("report=") && location.search`);
}

async function expectWarning(tab, when) {
  const text = await tab.text();
  assert.ok(text.includes(warning) && !saysGone.test(text), `${when}, the page says: ${text}`);
}

test("however storage refuses, no screen says that a report is gone", () => withTab(async tab => {
  await tab.visit(reports);
  assert.match(await tab.text(), /There are no reports yet/);
  const first = await finishObservation(tab);
  await finishObservation(tab);

  for (const [how, refusal] of Object.entries(refusals)) {
    for (const address of ["/", reports, first]) {
      await tab.visit(address, refusal);
      await expectWarning(tab, `at ${address}, when ${how}`);
    }

    // An observation that's begun meanwhile mustn't pass for the only one.
    for (const label of ["Observe", "Clean both", "Reports"]) await tab.click(label);
    await tab.until(`document.querySelectorAll(".row-link").length === 1`);
    await expectWarning(tab, `after a tap, when ${how}`);
  }

  for (const address of ["/", first, reports]) {
    await tab.visit(address);
    assert.ok(!(await tab.text()).includes(warning));
  }

  assert.equal(await tab.run(`document.querySelectorAll(".row-link").length`), 2);
}));

test("the example doesn't take the place of one that couldn't be read", () => withTab(async tab => {
  await tab.visit("/");
  for (const label of ["See an example report", "Coaching notes"]) await tab.click(label);
  await tab.send("Input.insertText", { text: "Mine" });
  await tab.saved();
  const address = "/" + await tab.run("location.search");

  await tab.visit("/", `window.realOpen = IDBFactory.prototype.open; ${refusals["opening throws"]}`);
  await tab.run("void (IDBFactory.prototype.open = realOpen)");
  await tab.click("See an example report");
  await tab.saved();
  await tab.visit(address);
  assert.equal(await tab.run(`document.querySelector("textarea[aria-label='Coaching notes']").value`), "Mine");
}));
