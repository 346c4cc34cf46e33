#!/usr/bin/env node
// The same path lays the same tiles, however few events the page hears it in. Each path is dragged
// once with a wait after each position, as drag.tests does when it holds drags to their rule, and
// once while the page is too busy to listen.
import assert from "node:assert/strict";
import { withTab } from "./tools/chromium.mjs";
import { along, hands, pixelsOf, topOf, vent } from "./tools/player.mjs";

let seed = 1;
const random = () => (seed = seed * 48271 % 2147483647) / 2147483647;

// A path that turns at random, and starts on the vent or on an ember.
function wander() {
  const corners = [topOf([vent, [1, 0], [0, -1]][Math.floor(random() * 3)])];
  for (let i = 0; i < 4; i++) {
    const { x, y } = corners.at(-1);
    corners.push({ x: x + 3.4 * random() - 1.7, y: y + 2.4 * random() - 1.2 });
  }

  return along(corners, 12);
}

async function dragPatiently(tab, hand, pixels) {
  await hand.press(tab, pixels[0]);
  for (const pixel of pixels.slice(1)) {
    await hand.slide(tab, pixel);
    await tab.settle();
  }

  await hand.letGo(tab, pixels.at(-1));
}

async function dragWhileBusy(tab, hand, pixels) {
  await hand.press(tab, pixels[0]);

  // A mouse's last position can come with its release alone.
  const left = pixels.slice(1, hand == hands.mouse ? -1 : undefined);
  while (left.length > 0) {
    const busy = tab.run(() => { for (const end = Date.now() + 60; Date.now() < end;); });
    const batch = left.splice(0, 2 + Math.floor(random() * 10));
    await Promise.all([busy, ...batch.map(pixel => hand.slide(tab, pixel))]);
  }

  await hand.letGo(tab, pixels.at(-1));
}

await withTab([], async tab => {
  await tab.resize(390, 844);
  let moves = 0;
  for (let round = 0; round < 20; round++) {
    const hand = round % 2 == 0 ? "mouse" : "finger", path = wander(), results = [];
    for (const drag of [dragPatiently, dragWhileBusy]) {
      await tab.begin();
      await drag(tab, hands[hand], await pixelsOf(tab, path));
      await tab.settle();
      results.push({ save: await tab.save(), advice: await tab.words(".advice") });
    }

    console.log(`path ${round}, by ${hand}`);
    assert.deepEqual(results[1], results[0]);
    moves += JSON.parse(results[0].save)?.moves.length ?? 0;
  }

  assert.ok(moves >= 40, `the paths laid only ${moves} tiles`);
});
