#!/usr/bin/env node
// Taps little pieces of a template on a phone that's zoomed in, as by a pinch.
import assert from "node:assert/strict";
import { withPage } from "./support/chromium.mjs";

const design = JSON.stringify({ frame: { ribs: 8, rib_length: 48, slope: 30 } });
const phone = { width: 390, height: 800, deviceScaleFactor: 3, mobile: true };

// These three run in the page. The first gives the place's spot in the part that's then in sight.
function bringIntoSight([x, y]) {
  const picture = document.querySelector(".template svg");
  const spot = new DOMPoint(x, y).matrixTransform(picture.getScreenCTM());
  const marker = document.body.appendChild(document.createElement("div"));
  Object.assign(marker.style, { position: "absolute", left: `${spot.x}px`, top: `${spot.y}px` });
  marker.scrollIntoView({ block: "center", inline: "center" });
  marker.remove();
  return { x: spot.x - visualViewport.offsetLeft, y: spot.y - visualViewport.offsetTop };
}

function inkAt([x, y]) {
  const inks = [...document.querySelectorAll(".template [data-ink]")];
  return inks.filter((it) => it.isPointInFill(new DOMPoint(x, y))).map((it) => it.dataset.ink);
}

function nextClick() {
  return new Promise((heard) => addEventListener("click", () => heard(), { once: true }));
}

await withPage(async (tab) => {
  const call = (inPage, value) => tab.evaluate(`(${inPage})(${JSON.stringify(value)})`);
  const touch = (type, touchPoints) => tab.send("Input.dispatchTouchEvent", { type, touchPoints });
  await tab.send("Emulation.setDeviceMetricsOverride", phone);
  await tab.send("Emulation.setTouchEmulationEnabled", { enabled: true });

  for (const zoom of [5, 2.5]) {
    for (const [place, ink] of [[[63.2, 452.1], "D"], [[-122.1, 349], "C"]]) {
      await tab.evaluate(`localStorage.design = ${JSON.stringify(design)}`);
      await tab.reload();
      await tab.click("Print");
      await tab.send("Emulation.setPageScaleFactor", { pageScaleFactor: zoom });
      await tab.settle();
      assert.equal(await tab.evaluate("visualViewport.scale"), zoom);

      const spot = await call(bringIntoSight, place);
      const clicked = call(nextClick);
      await tab.settle();
      await touch("touchStart", [spot]);
      await touch("touchEnd", []);
      await clicked;
      await tab.settle();
      assert.deepEqual(await call(inkAt, place), [ink], `the piece at ${place}, zoomed by ${zoom}`);
      assert.equal(await tab.evaluate("JSON.parse(localStorage.design).touch_ups.list.length"), 1);
    }
  }
});
