// What the window shows, for the scripts in test/. It's read from a screenshot, since reading a
// canvas would change how Chromium keeps it.
import assert from "node:assert/strict";
import { inflateSync } from "node:zlib";

// The red, green and blue of each pixel, for each element that matches.
export async function picturesOf(tab, selector) {
  const boxes = await tab.run(
    selector => [...document.querySelectorAll(selector)].map(it => it.getBoundingClientRect().toJSON()),
    selector,
  );
  const { data } = await tab.send("Page.captureScreenshot", { optimizeForSpeed: true });
  const rows = decodePng(Buffer.from(data, "base64"));
  return boxes.map(({ left, top, right, bottom }) => {
    assert.ok(top >= 0 && bottom <= rows.length, `${selector} isn't in the window`);
    const pixels = [];
    for (const row of rows.slice(Math.ceil(top), Math.floor(bottom))) {
      for (let x = Math.ceil(left); x < Math.floor(right); x++) {
        pixels.push([row[3 * x], row[3 * x + 1], row[3 * x + 2]]);
      }
    }

    return pixels;
  });
}

// The share of the pixels that are plainly of another color.
export function difference(before, after) {
  const differs = (pixel, i) => pixel.some((level, band) => Math.abs(level - after[i][band]) > 24);
  return before.filter(differs).length / before.length;
}

// Gives the bytes of each row. A quick screenshot has each as a difference from the one above.
function decodePng(file) {
  const parts = [];
  for (let at = 8; at < file.length; at += 12 + file.readUInt32BE(at)) {
    if (file.toString("latin1", at + 4, at + 8) == "IDAT") {
      parts.push(file.subarray(at + 8, at + 8 + file.readUInt32BE(at)));
    }
  }

  assert.equal(file[25], 2, "a screenshot should have three bytes to a pixel");
  const bytes = inflateSync(Buffer.concat(parts)), size = 1 + 3 * file.readUInt32BE(16), rows = [];
  for (let at = 0; at < bytes.length; at += size) {
    assert.equal(bytes[at], 2, "a screenshot should use PNG's Up filter");
    const above = rows.at(-1);
    rows.push(bytes.subarray(at + 1, at + size).map((level, i) => level + (above?.[i] ?? 0)));
  }

  return rows;
}
