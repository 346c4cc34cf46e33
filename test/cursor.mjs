#!/usr/bin/env node
// The mouse is a hand over an ember. A page test sees only the class that asks for that.
import assert from "node:assert/strict";
import { withTab } from "./tools/chromium.mjs";
import { pixelsOf, topOf, vent } from "./tools/player.mjs";

await withTab([], async tab => {
  await tab.resize(1280, 800);
  await tab.begin();
  for (const [place, cursor] of [[[1, 0], "pointer"], [[2, 0], "auto"], [vent, "auto"]]) {
    const [pixel] = await pixelsOf(tab, [topOf(place)]);
    await tab.send("Input.dispatchMouseEvent", { type: "mouseMoved", ...pixel });
    await tab.settle();
    assert.equal(await tab.run(() => getComputedStyle(document.querySelector("#island")).cursor), cursor);
  }
});
