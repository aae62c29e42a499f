#!/usr/bin/env node
// A tab announces its saves through local storage, so while that's full, farms are still saved but
// other tabs don't hear of it. A page test can't fill the one without the other.
import { setTimeout as sleep } from "node:timers/promises";
import { openTab, quit } from "./support/chromium.mjs";
import { choose, shows } from "./support/steps.mjs";

const keys = { l: "ArrowLeft", r: "ArrowRight", u: "ArrowUp", d: "ArrowDown" };

async function graze(tab, route) {
  await tab.show();
  await shows(tab, ".scoreboard h2", "Exhibition");
  for (const letter of route) await tab.press(keys[letter]);
}

const fill = `let text = "";
  for (let size = 2 ** 23; size; size >>= 1) {
    try { localStorage.filler = text + "x".repeat(size); text = localStorage.filler } catch {}
  }`;

// The second tab gets ready on Nýibær, and acts once the first has rebuilt it and won there in 10.
async function spares(name, prepare, act) {
  const [first, second] = [await openTab(), await openTab()];
  await first.visit("/");
  await choose(first, "Farms", "Build a farm", "Keep");
  await second.visit("/");
  await choose(second, "Farms", ...prepare);
  await first.run(fill);
  await choose(first, "Add a lane");
  for (const square of ["0-2", "0-3"]) await first.click(`#spot-${square}`);
  await shows(first, ".finding", "The perfect score is 10.");
  await choose(first, "Play");
  await graze(first, "rrurdrllrr");
  await shows(first, ".banner", "Grazed clean");
  await act(second);

  await first.run("localStorage.clear()");
  const witness = await openTab();
  await witness.visit("/");
  await choose(witness, "Farms");
  await shows(witness, ".kept .best", "10 moves");
  await choose(witness, "Delete Nýibær", "Delete it");
  await shows(witness, "h3", "0 of 20");
  await sleep(500);
  for (const tab of [first, second, witness]) await tab.close();
  console.log(`${name} spares the other tab's farm`);
}

const asks = (button) => async (tab) => {
  await choose(tab, button);
  await shows(tab, "[role=alertdialog]", "changed in another tab");
};

try {
  await spares("Play", ["Edit Nýibær"], asks("Play"));
  await spares("Keep", ["Edit Nýibær", "drizzle"], asks("Keep"));
  await spares("A win", ["Play Nýibær"], async (tab) => {
    await graze(tab, "rrrrllrr");
    await shows(tab, ".toast", "no longer standing as it was");
  });
} finally {
  await quit();
}
