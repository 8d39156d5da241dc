#!/usr/bin/env node
// What the page says and does while the browser refuses to open its storage.
import assert from "node:assert/strict";
import { withTab } from "./support/chromium.mjs";

const warning = "Your saved reports can't be read just now. Try reloading.";
const saysGone = /no reports|No such report|was deleted|Nothing here/;
const reports = "/?screen=reports";

const refusal = `IDBFactory.prototype.open = () => { throw new DOMException("", "SecurityError") }`;

// Gives the report's address.
async function finishObservation(tab) {
  for (const label of ["Observe", "Clean both", "Finish and see the report"]) await tab.click(label);
  await tab.saved();
  return "/" + await tab.until(`location.search.includes("report=") && location.search`);
}

await withTab(async tab => {
  await tab.visit(reports);
  assert.match(await tab.text(), /There are no reports yet/);
  const first = await finishObservation(tab);
  await finishObservation(tab);

  for (const address of ["/", reports, first]) {
    await tab.visit(address, refusal);
    const text = await tab.text();
    assert.ok(text.includes(warning) && !saysGone.test(text), `${address} says: ${text}`);

    await tab.visit(address);
    assert.ok(!(await tab.text()).includes(warning));
  }

  await tab.visit(reports);
  assert.equal(await tab.run(`document.querySelectorAll(".row-link").length`), 2);
});
