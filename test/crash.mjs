#!/usr/bin/env node
// Changes the chart, kills Chromium soon afterward, and looks for the change when it starts again.
// Then it takes the change back.
import assert from "node:assert/strict";
import { setTimeout as sleep } from "node:timers/promises";
import { withSite } from "./support/browser.mjs";

await withSite(async (startBrowser) => {
  const browser = startBrowser();
  await (await browser.open()).click("Southern");

  // Chromium takes five seconds or more to put localStorage on the disk.
  await sleep(3000);
  await browser.kill();

  // What a crash took comes back a moment after the page opens.
  const tab = await startBrowser().open();
  const key = () => tab.evaluate(`document.querySelector(".legend .note").textContent`);
  for (let tries = 0; tries < 100 && !(await key()).includes("Southern"); tries++) await sleep(100);
  assert.match(await key(), /Southern/);

  await tab.click("Undo");
  assert.match(await key(), /Northern/, "the step comes back with the chart");
});
