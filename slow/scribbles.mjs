#!/usr/bin/env node
// Waits out whole days of scribbled fronts, which takes a few minutes. Run `stet build`, and then
// this with SITE=site/tmp/site.
import assert from "node:assert/strict";
import { setTimeout as sleep } from "node:timers/promises";
import { showHour, title, withSite } from "../test/support/browser.mjs";
import { isWorking, scribble, watchStalls } from "../test/support/scribbles.mjs";

const sheet = `[".sheet h2", ".picture", ".forecasts"].map((it) => document.querySelector(it).innerHTML).join()`;
const notePrints = `window.prints = []; window.print = () => prints.push(${sheet});`;
const finish = (tab) => tab.until(`!${isWorking}`, 180);

await withSite(async (startBrowser) => {
  const browser = startBrowser();
  let tab = await browser.open(notePrints);
  await scribble(tab, 9);
  await tab.click("Move");
  let stall = await watchStalls(tab);

  // Now comes at once, and stays.
  await showHour(tab, 24);
  await sleep(3000);
  assert.ok(await tab.evaluate(isWorking));
  await showHour(tab, 0);
  await sleep(5000);
  assert.equal(await tab.evaluate(`${title} + ${isWorking}`), "The weather over Rookoriafalse");

  await showHour(tab, 24);
  await sleep(2000);
  await tab.click("Southern");
  await finish(tab);
  assert.match(await tab.evaluate(title), /at \+24 h$/);
  const switchedLate = await tab.evaluate(sheet);

  // Play goes through hours that are slow to draw.
  await showHour(tab, 21);
  await tab.until(`${title}.endsWith("+21 h")`);
  await tab.click("Play");
  await tab.until(`${title}.endsWith("+24 h")`);
  assert.ok((await tab.evaluate(sheet)) === switchedLate, "Play gives the same +24 h");
  assert.ok((await stall()) < 2000, "the page answers within two seconds");
  await tab.call("Page.close");

  // The southern chart is now the one that opens. Print, pressed twice, waits for its forecasts.
  tab = await browser.open(notePrints);
  stall = await watchStalls(tab);
  for (const _ of [1, 2]) await tab.click("Print");
  await showHour(tab, 2);
  await tab.until("prints.length > 0", 180);
  assert.ok(await tab.evaluate(`prints.length === 1 && prints[0] === ${sheet}`), "it prints once");
  assert.match(await tab.evaluate("prints[0]"), /at \+2 h.*front by/s);
  await showHour(tab, 24);
  await finish(tab);
  assert.ok((await tab.evaluate(sheet)) === switchedLate, "it's as if the switch had come first");
  assert.ok((await stall()) < 2000, "the page answers within two seconds, as Print waits");
  await tab.call("Page.close");

  // With no worker, the page answers between the hours.
  tab = await browser.open(`{
    const Real = Worker;
    window.Worker = function (_, options) { return new Real("/missing.js", options); };
  }`);
  stall = await watchStalls(tab);
  await showHour(tab, 24);
  await finish(tab);
  assert.ok((await tab.evaluate(sheet)) === switchedLate, "it's the same with no worker");
  assert.ok((await stall()) < 3000, "the page answers with no worker");
}, 900_000);
