#!/usr/bin/env node
// When the browser restarts its graphics, the page shows all that it did before, by itself.
import assert from "node:assert/strict";
import { setTimeout as sleep } from "node:timers/promises";
import { withTab } from "./tools/chromium.mjs";
import { difference, picturesOf } from "./tools/picture.mjs";
import { dragQuickly, hands, pixelsOf, saveOf, topOf, vent } from "./tools/player.mjs";

const east = [[1, 0], [2, 0], [3, 0], [4, 0]];

// These put each canvas on the GPU process, and start that again however often it crashes.
const flags = [
  "--use-gl=angle", "--use-angle=swiftshader", "--enable-unsafe-swiftshader", "--ignore-gpu-blocklist",
  "--enable-gpu-rasterization", "--disable-gpu-process-crash-limit",
];

// Crashes the graphics, and expects each canvas to come back but for this share of its pixels.
async function expectToComeBack(tab, share) {
  const before = await picturesOf(tab, "canvas");
  await tab.run(() => {
    window.restored = new Promise(done => {
      document.querySelector("#island").addEventListener("contextrestored", () => done());
    });
  });
  await tab.send("Browser.crashGpuProcess");
  await tab.run(() => window.restored);

  const deadline = Date.now() + 10_000;
  let changed;
  do {
    await sleep(300);
    changed = (await picturesOf(tab, "canvas")).map((after, i) => difference(before[i], after));
  } while (Math.max(...changed) > share && Date.now() < deadline);

  assert.ok(Math.max(...changed) <= share, `these shares of each canvas have changed: ${changed}`);
  assert.equal(await tab.save(), saveOf(east));
}

await withTab(flags, async tab => {
  await tab.resize(920, 800);
  await tab.begin();
  await dragQuickly(tab, hands.mouse, await pixelsOf(tab, [vent, ...east].map(topOf)));

  // The waves, the smoke and the wildlife move.
  console.log("Island, in motion");
  await expectToComeBack(tab, 0.05);

  await tab.setMedia({ "prefers-reduced-motion": "reduce" });
  for (const view of ["Island", "Heights", "Ages", "Future", "Ferns"]) {
    console.log(`${view}, with less motion`);
    await tab.run(view => [...document.querySelectorAll("button")].find(it => it.textContent == view).click(), view);
    await tab.settle();
    await expectToComeBack(tab, 0.001);
  }
});
