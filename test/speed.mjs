#!/usr/bin/env node
// Times the built page in Chromium, on the biggest farms that the limits allow. A page test can't,
// since its clock is simulated and it has no real workers.
import assert from "node:assert";
import { setTimeout as sleep } from "node:timers/promises";
import { openTab, quit } from "./support/chromium.mjs";

// It's as wide and as deep as a farm can be, and has 249,968 positions.
const biggest = {
  roofs: [2, 5, 3, 2],
  map: ["w.._w........_w..*w_w..", "..w_.....w.ww_...w._wwS", "..._.....www._w...w_.w."],
};

const { shown, click, press, visit } = await openTab();

// Takes a step, and expects the elements that match to come to show this text within the limit.
async function within(limit, name, step, selector, text) {
  const start = performance.now();
  await step();
  while ((await shown(selector)) !== text && performance.now() - start < limit) await sleep(5);
  const time = Math.round(performance.now() - start);
  console.log(`${name}: ${time} ms`);
  assert.equal(await shown(selector), text);
  assert(time <= limit, `${name} took over ${limit} ms`);
}

try {
  const code = Buffer.from(JSON.stringify({ name: "Big", weather: "noon", plan: biggest })).toString("base64url");
  const open = () => visit(`/#farm=${code}`);
  const figures = ".scoreboard dl div:not(:first-child) dd";
  await within(20_000, "the link", open, figures, "0,26");

  const keys = [["ArrowLeft", 1], ["ArrowDown", 2], ["z", 1], ["r", 0], ["ArrowUp", 1], ["h", 1]];
  for (const [key, moves] of keys) await within(500, key, () => press(key), figures, `${moves},26`);

  // These steps end in the hay. She's lifted out, and again once that has been reviewed.
  await within(500, "r", () => press("r"), figures, "0,26");
  const arrows = { l: "ArrowLeft", r: "ArrowRight", d: "ArrowDown" };
  const crash = [..."lllrllldllll"].map((letter, i) => [arrows[letter], i + 1]);
  for (const [key, moves] of [...crash, ["f", 13], ["z", 12], ["f", 13]]) {
    await within(500, key, () => press(key), figures, `${moves},26`);
  }

  await within(5000, "keeping", () => click(".billing button"), ".billing button", "");
  await within(5000, "the list", () => click("[aria-label=Farms]"), ".stamp", "Approved");
  await within(5000, "the builder", () => click('[aria-label="Edit Big"]'), ".tally b", "19/32");

  // Each square is painted while he's still at work on the one before.
  for (let i = 0; i < 9; i++) {
    const square = ["0-1", "0-2", "0-5", "0-6", "0-7", "0-8", "0-9", "0-10", "0-11"][i];
    await within(500, "painting", () => click(`#spot-${square}`), ".tally b", `${20 + i}/32`);
  }

  await within(3000, "too open", () => click("#spot-0-12"), ".stamp", "Too open to judge");
} finally {
  await quit();
}
