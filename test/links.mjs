#!/usr/bin/env node
// The simulated browser's clipboard never refuses, and it declines any question that a new address
// raises. So those two things about links are tried in Chromium.
import assert from "node:assert";
import { openTab, quit } from "./support/chromium.mjs";
import { choose, shows } from "./support/steps.mjs";

const starter = { name: "Nýibær", weather: "morning", plan: { roofs: [3, 2], map: ["Swwww~w*w"] } };
const holl = { ...starter, name: "Hóll", plan: { roofs: [3, 2], map: ["..ww._...", "Swwww~w*w"] } };
const fragmentOf = (farm) => `#farm=${Buffer.from(JSON.stringify(farm)).toString("base64url")}`;

async function openBuilder() {
  const tab = await openTab();
  await tab.visit("/");
  await choose(tab, "Farms", "Build a farm");
  await shows(tab, ".stamp", "Approved");
  return tab;
}

async function clipboardRefuses() {
  const tab = await openBuilder();
  await tab.run(`navigator.clipboard.writeText = () => Promise.reject(new DOMException("", "NotAllowedError"))`);
  await choose(tab, "Share");
  await shows(tab, "dialog [role=status]", "This browser wouldn't copy it, so copy it from the box.");
  const link = `${await tab.run("location.origin")}/${fragmentOf(starter)}`;
  assert.equal(await tab.run(`document.querySelector("textarea").value`), link);

  await tab.run(`navigator.clipboard.writeText = async (text) => { window.copied = text }`);
  await choose(tab, "Copy again");
  await shows(tab, "dialog [role=status]", "The link is copied.");
  assert.equal(await tab.run("window.copied"), link);
  console.log("a link that the clipboard refuses is in the box, and can be copied again");
}

async function linkComesWhileBuilding() {
  const tab = await openBuilder();
  const name = `document.querySelector("[aria-label=Name]")`;
  await tab.run(`${name}.value = "Bakki"; ${name}.dispatchEvent(new Event("input", { bubbles: true }))`);
  await tab.visit(`/${fragmentOf(holl)}`);
  await shows(tab, "[role=alertdialog]", "Discard your changes?");
  await choose(tab, "Go on building");
  assert.equal(await tab.shown("[role=alertdialog]"), "");
  assert.equal(await tab.run(`${name}.value`), "Bakki");

  await choose(tab, "Leave");
  await shows(tab, "[role=alertdialog]", "Discard your changes?");
  await choose(tab, "Discard");
  await shows(tab, ".scoreboard h2", "Exhibition Hóll");
  assert.equal(await tab.shown(".billing button"), "Keep this farm");
  assert.equal(await tab.run("location.hash"), fragmentOf(holl));
  await choose(tab, "Farms");
  await shows(tab, "h3 small", "0 of 20");
  console.log("a link that comes while she's building asks first, and its farm waits behind the builder");
}

try {
  await clipboardRefuses();
  await linkComesWhileBuilding();
} finally {
  await quit();
}
