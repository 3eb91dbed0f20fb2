#!/usr/bin/env node
// Prints the built page to PDF in Chromium, and counts the pages. A page test can't do that, since
// it lays the printout out as one long strip.
import assert from "node:assert/strict";
import { withPage } from "./support/chromium.mjs";

// In millimeters. If the tall paper takes as many pages as there are sheets, each starts a page of
// its own. If the real papers take no more, none runs over.
const papers = { A4: [210, 297], Letter: [215.9, 279.4], "a tall roll": [210, 1200] };

async function expectPages(tab, what, pages) {
  for (const [name, size] of Object.entries(papers)) {
    const found = await tab.pagesOn(size);
    assert.equal(found, pages, `${what} takes ${found} pages on ${name}, and not ${pages}`);
  }
}

await withPage(async (tab) => {
  await expectPages(tab, "the browser's own Print", 9);

  await tab.click("Print");
  await tab.evaluate("window.prints = 0; window.print = () => { window.prints += 1 }");
  await tab.click("Print 9 pages");
  assert.equal(await tab.evaluate("window.prints"), 1, "the Print button should print once");
  await expectPages(tab, "the opening design", 9);

  // Its key has all five inks, which makes the longest guide.
  await tab.click("Lines");
  await tab.click("Sparkler");
  await tab.click("Print");
  await tab.click("Pale, lettered");
  await tab.click("Just wedge 1");
  await tab.see("Print 5 pages");
  assert.equal(await tab.evaluate("document.querySelectorAll('.guide .key li').length"), 5);
  await expectPages(tab, "one lettered wedge", 5);
});
