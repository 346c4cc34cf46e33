// A player's hands, for the scripts in test/. They play island 1, and name a tile by its q and r.
import { setTimeout as sleep } from "node:timers/promises";

// Each tile that the scripts use has its number in a save, and its height.
const tiles = {
  "1,-4": [29, 0], "0,-3": [40, 0], "-1,-2": [52, 2], "-1,-1": [66, 4], "0,-1": [67, 5],
  "0,0": [81, 7], "1,0": [82, 5], "2,0": [83, 4], "3,0": [84, 1], "4,0": [85, 0],
  "2,1": [97, 1], "2,2": [111, 0], "1,3": [123, 0],
};

export const vent = [0, 0];

// The save of a new game in which just these tiles were laid.
export function saveOf(places) {
  return JSON.stringify({ island: 1, moves: places.map(place => ({ lay: tiles[place][0] })) });
}

// The middle of a tile's top, in tile widths from the foot of the vent, as in paint/camera.stet.
export function topOf([q, r]) {
  return { x: q + r / 2, y: r * Math.sqrt(0.75) * 0.8 - tiles[[q, r]][1] * 0.11 };
}

// Where these points of the picture are in the window.
export async function pixelsOf(tab, points) {
  const box = await tab.run(() => document.querySelector("#island").getBoundingClientRect().toJSON());
  const scale = Math.min(box.width / 14.2, box.height / 11.2);
  return points.map(({ x, y }) => ({
    x: box.x + box.width / 2 + x * scale,
    y: box.y + box.height / 2 + y * scale,
  }));
}

// Points that go straight from each corner to the next, in this many steps altogether.
export function along(corners, steps) {
  return Array.from({ length: steps + 1 }, (_, step) => {
    const gone = step / steps * (corners.length - 1), leg = Math.min(Math.floor(gone), corners.length - 2);
    const [from, to] = corners.slice(leg);
    return { x: from.x + (to.x - from.x) * (gone - leg), y: from.y + (to.y - from.y) * (gone - leg) };
  });
}

const mouse = type => (tab, pixel) =>
  tab.send("Input.dispatchMouseEvent", { type, ...pixel, button: "left", clickCount: 1 });
const touch = type => (tab, pixel) =>
  tab.send("Input.dispatchTouchEvent", { type, touchPoints: type == "touchEnd" ? [] : [pixel] });

export const hands = {
  mouse: { press: mouse("mousePressed"), slide: mouse("mouseMoved"), letGo: mouse("mouseReleased") },
  finger: { press: touch("touchStart"), slide: touch("touchMove"), letGo: touch("touchEnd") },
};

// Gives a position every 8 ms, as a screen does, whether or not the page keeps up.
export async function dragQuickly(tab, hand, pixels) {
  const sent = [hand.press(tab, pixels[0])];
  for (const pixel of pixels.slice(1)) {
    await sleep(8);
    sent.push(hand.slide(tab, pixel));
  }

  await Promise.all([...sent, hand.letGo(tab, pixels.at(-1))]);
  await tab.settle();
}
