#!/usr/bin/env node
// Types a rib's length, goes straight to the Print button, and looks at what would be printed.
import assert from "node:assert/strict";
import { withPage } from "./support/chromium.mjs";

const button = ".actions .primary";

async function typeLength(tab, text) {
  await tab.evaluate(`document.querySelector("[aria-label='Rib length']").select()`);
  await tab.send("Input.insertText", { text });
}

// Gives what each printout was for, as it stood when the page asked for it.
async function print(tab, press) {
  await tab.evaluate(`window.printed = []; window.print = () => printed.push(
    document.querySelector(".particulars").textContent.match(/[0-9.]+ cm/)[0] + " on " +
    document.querySelectorAll(".printout section").length + " pages")`);
  await press();
  await tab.settle();
  return tab.evaluate("printed");
}

await withPage(async (tab) => {
  await tab.send("Emulation.setDeviceMetricsOverride", {
    width: 1280,
    height: 1100,
    deviceScaleFactor: 1,
    mobile: false,
  });
  await tab.click("Print");
  const click = () => tab.clickWithMouse(button);

  await typeLength(tab, "53.34");
  assert.deepEqual(await print(tab, click), ["53.3 cm on 13 pages"]);

  for (const refused of ["21 in", "9.94", "120.05", ""]) {
    await typeLength(tab, refused);
    assert.deepEqual(await print(tab, click), [], `"${refused}" was printed`);
    assert.deepEqual(await print(tab, click), [], `"${refused}" was printed at the second click`);
  }

  await typeLength(tab, "48");
  assert.deepEqual(await print(tab, click), ["48.0 cm on 13 pages"]);

  // In some browsers a button doesn't take the focus, so the field is never left.
  await typeLength(tab, "42");
  assert.deepEqual(await print(tab, () => tab.click("Print 13 pages")), ["42.0 cm on 9 pages"]);
});
