#!/usr/bin/env node
// Undo in a real Chromium, which can be closed and opened, and whose storage can be nearly full.
import assert from "node:assert/strict";
import { title, withSite } from "./support/browser.mjs";

const kept = (tab) => tab.evaluate(`localStorage.getItem(Object.keys(localStorage).find(
  (key) => key.endsWith("chart")))`);
const allKept = `Object.keys(localStorage).sort().map((key) => localStorage.getItem(key)).join()`;
const canUndo = (tab) => tab.evaluate(`!document.querySelector("[aria-label=Undo]").disabled`);
const isWarned = (tab) => tab.evaluate(`document.body.innerText.includes("couldn't be saved")`);

// Fills storage, but for this many characters.
const leaveRoom = (tab, room) => tab.evaluate(`{
  let size = 0;
  for (let more = 1 << 23; more > 0; more >>= 1) {
    try { localStorage.setItem("filler", "x".repeat(size + more)); size += more; } catch {}
  }
  localStorage.setItem("filler", "x".repeat(size - ${room}));
}`);

// Makes changes, and gives the chart that each one left.
async function invent(tab, count) {
  const charts = [];
  while (charts.length < count) {
    await tab.click("Invent another");
    charts.push(await kept(tab));
  }
  return charts;
}

// Presses Undo until it's off, and gives the chart that each press left.
async function undoAll(tab) {
  const charts = [];
  while (await canUndo(tab)) {
    await tab.click("Undo");
    charts.push(await kept(tab));
  }
  return charts;
}

await withSite(async (startBrowser) => {
  let browser = startBrowser();
  const charts = await invent(await browser.open(), 25);
  await browser.close();
  browser = startBrowser();
  let tab = await browser.open();
  assert.deepEqual(await undoAll(tab), charts.slice(4, 24).reverse(), "twenty steps outlast closing");

  // Two tabs take turns, and each hears of the other's chart before its steps.
  const pair = [tab, await browser.open()];
  const shared = [];
  for (let turn = 0; turn < 24; turn++) {
    const [one, other] = [pair[turn % 2], pair[1 - (turn % 2)]];
    shared.push(...(await invent(one, 1)));
    await other.until(`${allKept} === ${JSON.stringify(await one.evaluate(allKept))}`);
  }
  assert.deepEqual(await undoAll(pair[0]), shared.slice(3, 23).reverse(), "tabs share twenty steps");
  await pair[1].call("Page.close");

  // There's room for the chart, and not for a step.
  await leaveRoom(tab, 500);
  await invent(tab, 2);
  const shown = await tab.evaluate(title);
  assert.ok(!(await isWarned(tab)), "a lack of room for steps is no failure");
  tab = await browser.open();
  assert.equal(await tab.evaluate(title), shown);
  assert.deepEqual(await undoAll(tab), []);

  // There's room for a few steps, which are the latest.
  await leaveRoom(tab, 20_000);
  const crowded = await invent(tab, 12);
  tab = await browser.open();
  const few = await undoAll(tab);
  assert.ok(few.length >= 3 && few.length < 11, `${few.length} steps are kept`);
  assert.deepEqual(few, crowded.slice(0, 11).reverse().slice(0, few.length));

  // A chart that grows takes its room from the steps.
  await invent(tab, 3);
  await tab.click("Clear the land");
  await leaveRoom(tab, 0);
  await invent(tab, 1);
  const grown = await tab.evaluate(title);
  assert.ok(!(await isWarned(tab)), "the chart is saved at the second try");
  tab = await browser.open();
  assert.equal(await tab.evaluate(title), grown);
  assert.ok(JSON.parse(await kept(tab)).country.land.outlines.length > 0);
});
