#!/usr/bin/env node
// In a high-contrast theme, a chosen button can be read, and stands out from those that aren't.
import assert from "node:assert/strict";
import { withTab } from "./tools/chromium.mjs";
import { picturesOf } from "./tools/picture.mjs";
import { hands } from "./tools/player.mjs";

// These two are as WCAG has them. It asks for a contrast of 4.5 for words, and 3 for a state.
function luminance(color) {
  const [red, green, blue] = color.map(level => level / 255)
    .map(level => level <= 0.04045 ? level / 12.92 : ((level + 0.055) / 1.055) ** 2.4);
  return 0.2126 * red + 0.7152 * green + 0.0722 * blue;
}

function contrast(...colors) {
  const levels = colors.map(color => luminance(color) + 0.05);
  return Math.max(...levels) / Math.min(...levels);
}

function commonest(pixels) {
  return [...Map.groupBy(pixels, String).values()].sort((a, b) => b.length - a.length)[0][0];
}

// Each button that can be chosen, with the color of its label, and the color that shows behind that.
async function buttonsOf(tab) {
  const buttons = await tab.run(async () => {
    await Promise.allSettled(document.getAnimations().map(it => it.finished));
    return [...document.querySelectorAll("[aria-pressed]")].map(button => {
      const { x, y, width, height } = button.getBoundingClientRect();
      return {
        name: button.textContent || button.ariaLabel,
        isChosen: button.ariaPressed == "true",
        middle: { x: x + width / 2, y: y + height / 2 },
        ink: getComputedStyle(button.lastElementChild ?? button).color.match(/\d+/g).slice(0, 3),
      };
    });
  });
  const pictures = await picturesOf(tab, "[aria-pressed]");
  return buttons.map((button, i) => ({ ...button, ground: commonest(pictures[i]) }));
}

async function expectToStandOut(tab, name) {
  const buttons = await buttonsOf(tab), chosen = buttons.find(button => button.name == name);
  assert.ok(chosen.isChosen, `${name} isn't chosen`);
  const legibility = contrast(chosen.ink, chosen.ground);
  assert.ok(legibility >= 4.5, `${name} can't be read, at a contrast of ${legibility.toFixed(1)}`);
  for (const other of buttons.filter(button => !button.isChosen)) {
    assert.ok(contrast(chosen.ground, other.ground) >= 3, `${name} looks like ${other.name}`);
  }
}

async function click(tab, name) {
  const { middle } = (await buttonsOf(tab)).find(button => button.name == name);
  await hands.mouse.press(tab, middle);
  await hands.mouse.letGo(tab, middle);
  await tab.settle();
}

await withTab([], async tab => {
  await tab.resize(1280, 800);
  for (const theme of ["light", "dark"]) {
    console.log(`the ${theme} theme`);
    await tab.setMedia({ "forced-colors": "active", "prefers-color-scheme": theme });
    await tab.begin();
    await expectToStandOut(tab, "Island");
    const names = (await buttonsOf(tab)).map(button => button.name);
    assert.ok(names.includes("Ferns"));
    for (const name of names) {
      await click(tab, name);
      await expectToStandOut(tab, name);

      // It may look different once the pointer has left it.
      await tab.send("Input.dispatchMouseEvent", { type: "mouseMoved", x: 0, y: 0 });
      await expectToStandOut(tab, name);
    }
  }
});
