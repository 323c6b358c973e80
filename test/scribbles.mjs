#!/usr/bin/env node
// Fills the first chart with scribbled fronts, whose day takes half a minute. Then it uses every
// control that could ask for a later hour, and checks that none of them holds up the page.
// Last, it waits for Print on a chart with one scribble.
import assert from "node:assert/strict";
import { setTimeout as sleep } from "node:timers/promises";
import { press, showHour, title, withSite } from "./support/browser.mjs";
import { isWorking, scribble, watchStalls } from "./support/scribbles.mjs";

// They take under a second. This leaves room for a slow machine that's running the other scripts.
const longestStall = 4000;

await withSite(async (startBrowser) => {
  const browser = startBrowser();
  const tab = await browser.open(`window.print = () => { window.hasPrinted = true };`);
  await scribble(tab, 9);
  assert.equal(await tab.evaluate(`document.querySelectorAll(".map .front").length`), 12);

  const stall = await watchStalls(tab);
  for (const [what, act, leavesWork] of [
    ["+24 h", () => showHour(tab, 24), true],
    ["Now", () => showHour(tab, 0), false],
    ["+23 h", () => showHour(tab, 23), true],
    ["the hemisphere", () => tab.click("Southern"), true],
    ["Undo", () => tab.click("Undo"), true],
    ["Redo", () => tab.click("Redo"), true],
    ["the unit", () => tab.click("Inches"), true],
    ["selecting", () => press(tab, "Escape", "n"), true],
    ["a center's kind", () => tab.click("Make it a high"), true],
    ["removing", () => press(tab, "Delete"), true],
    ["Play", () => tab.click("Play"), true],
    ["Stop", () => tab.click("Stop"), true],
    ["Now again", () => showHour(tab, 0), false],
    ["Print", () => tab.click("Print"), true],
  ]) {
    await act();
    await sleep(300);
    const held = await stall();
    assert.ok(held < longestStall, `${what} held up the page for ${held} ms`);
    assert.equal(await tab.evaluate(isWorking), leavesWork, `whether it says it's working, after ${what}`);
    assert.equal(await tab.evaluate(title), "The weather over Rookoria", `the hour shown, after ${what}`);
  }

  // Print goes by the chart that's there when the wait is over.
  assert.equal(await tab.evaluate("window.hasPrinted"), undefined);
  await tab.click("Clear the weather");
  await tab.until("window.hasPrinted");
  await tab.call("Page.close");

  // One scribble's day is short enough to wait out. The dialog comes once its forecasts are ready.
  const waiting = await browser.open(`window.print = () => { window.printed = document.body.innerText };`);
  for (const label of ["Examples", "Winter storm"]) await waiting.click(label);
  await scribble(waiting, 1);
  await waiting.click("Print");
  await waiting.until(`document.body.innerText.includes("Working out the forecasts to print…")`);
  assert.equal(await waiting.evaluate("window.printed"), undefined);
  await waiting.until("window.printed", 60);
  assert.match(await waiting.evaluate("window.printed"), /front by \+\d+ h/);
  assert.doesNotMatch(await waiting.evaluate("window.printed"), /Working out/);
});
