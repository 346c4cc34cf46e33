#!/usr/bin/env node
// On a slow device, a quick drag round old forest lays just the tiles that it was steered through.
import assert from "node:assert/strict";
import { withTab } from "./tools/chromium.mjs";
import { along, dragQuickly, hands, pixelsOf, saveOf, topOf, vent } from "./tools/player.mjs";

const north = [[0, -1], [-1, -1], [-1, -2], [0, -3], [1, -4]];
const south = [[1, 0], [2, 0], [2, 1], [2, 2], [1, 3]];

await withTab([], async tab => {
  for (const [hand, window] of [["finger", [390, 844, 2]], ["mouse", [1280, 800]]]) {
    await tab.resize(...window);
    for (const rate of [4, 6]) {
      for (const flow of [north, south]) {
        await tab.begin();
        const pixels = await pixelsOf(tab, along([vent, ...flow].map(topOf), 38));
        await tab.send("Emulation.setCPUThrottlingRate", { rate });
        await dragQuickly(tab, hands[hand], pixels);
        await tab.send("Emulation.setCPUThrottlingRate", { rate: 1 });
        console.log(`by ${hand}, slowed ${rate} times, to (${flow.at(-1)})`);
        assert.equal(await tab.save(), saveOf(flow));
        assert.equal(await tab.words(".gauge, .advice strong"), "3 of 8 lava left");
        if (flow == north) assert.equal(await tab.words(".heading"), "Heading for 144 (+4)");
      }
    }
  }
});
