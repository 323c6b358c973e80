#!/usr/bin/env node
// Presses Print on the built site, has Chromium make the PDF, and counts its pages. A page test can
// measure the print styles, but it doesn't split anything into sheets of paper.
import assert from "node:assert/strict";
import { spawn } from "node:child_process";
import { once } from "node:events";
import fs from "node:fs";
import http from "node:http";
import os from "node:os";
import path from "node:path";
import { setTimeout as sleep } from "node:timers/promises";

const inches = { Letter: [8.5, 11], A4: [8.27, 11.69] };
const cases = [
  [0, ""],
  [6, "Thistleminster"],
  [7, "Wwwwwwwwwwww Mmmmmmmmmm0"],
  [12, "W".repeat(24)],
  [12, "\uFDFD".repeat(24)], // This is about the widest character that there is.
  [12, "W".repeat(96)], // Only a file can hold a name this long.
];

// The towns are under a cold front, which gives them the wordiest forecast.
function chart(count, name) {
  const towns = Array.from({ length: count }, (_, i) => ({ name, at: { x: 300 + i * 50, y: 330 } }));
  const low = { kind: "low", at: { x: 600, y: 390 }, strength: 50, radius: 200 };
  const fronts = [{ kind: "cold", points: [{ x: 250, y: 340 }, { x: 900, y: 340 }] }];
  return { country: { name, land: { seed: 1 }, towns }, centers: { all: [low] }, fronts };
}

const types = { ".html": "text/html", ".js": "text/javascript", ".css": "text/css" };
const server = http.createServer((request, response) => {
  const { pathname } = new URL(request.url, "http://127.0.0.1");
  const file = path.join(process.env.SITE, pathname === "/" ? "index.html" : pathname);
  fs.readFile(file, (error, body) => {
    response.writeHead(error ? 404 : 200, { "content-type": types[path.extname(file)] ?? "" });
    response.end(body);
  });
});
await once(server.listen(0, "127.0.0.1"), "listening");

// It only opens this site. Chromium's own sandbox won't start for root.
const profile = fs.mkdtempSync(path.join(os.tmpdir(), "one-page-"));
const flags = ["--headless", "--remote-debugging-pipe", `--user-data-dir=${profile}`];
const browser = spawn(
  process.env.CHROME_PATH || process.env.CHROME || "chromium",
  process.getuid?.() === 0 ? [...flags, "--no-sandbox"] : flags,
  { stdio: ["ignore", "ignore", "ignore", "pipe", "pipe"], timeout: 120_000 },
);
const closed = once(browser, "close");
browser.stdio[3].on("error", () => {}); // `call` reports a browser that has gone.

// The DevTools protocol is JSON, with a zero byte after each message.
const waiting = new Map();
let unread = "", lastId = 0, sessionId;
browser.stdio[4].setEncoding("utf8").on("data", (text) => {
  const messages = (unread + text).split("\0");
  unread = messages.pop();
  for (const message of messages.map((it) => JSON.parse(it))) waiting.get(message.id)?.(message);
});

async function call(method, params = {}) {
  browser.stdio[3].write(JSON.stringify({ id: ++lastId, method, params, sessionId }) + "\0");
  const { result, error } = await Promise.race([
    new Promise((resolve) => waiting.set(lastId, resolve)),
    closed.then(() => ({ error: { message: "Chromium has stopped" } })),
  ]);
  if (error) throw new Error(`${method}: ${error.message}`);
  return result;
}

async function evaluate(expression) {
  return (await call("Runtime.evaluate", { expression, returnByValue: true })).result.value;
}

// Opens the chart in a new tab, which counts the calls to `print` in place of showing a dialog.
async function open(saved) {
  sessionId = undefined;
  const { targetId } = await call("Target.createTarget", { url: "about:blank" });
  ({ sessionId } = await call("Target.attachToTarget", { targetId, flatten: true }));
  await call("Page.enable");
  await call("Page.addScriptToEvaluateOnNewDocument", {
    source: `localStorage.setItem("chart", ${JSON.stringify(JSON.stringify(saved))});
      window.prints = 0;
      window.print = () => { window.prints += 1 };`,
  });
  await call("Page.navigate", { url: `http://127.0.0.1:${server.address().port}/` });
  while (!(await evaluate(`document.querySelector(".sheet") !== null`))) await sleep(50);
}

try {
  for (const [count, name] of cases) {
    await open(chart(count, name));
    assert.equal(await evaluate(`document.querySelector(".center .reading").textContent`), "963");
    assert.equal(await evaluate(`document.querySelectorAll(".forecasts li").length`), count);
    await evaluate(`[...document.querySelectorAll("button")]
      .find((button) => button.textContent.trim() === "Print").click()`);
    assert.equal(await evaluate("window.prints"), 1, "Print opens the browser's dialog");

    for (const [paper, [paperWidth, paperHeight]] of Object.entries(inches)) {
      const { data } = await call("Page.printToPDF", { paperWidth, paperHeight, preferCSSPageSize: true });
      const pages = [...atob(data).matchAll(/\/MediaBox \[0 0 ([\d.]+) ([\d.]+)\]/g)];
      const title = `${count} towns named "${name}", on ${paper}`;
      assert.equal(pages.length, 1, `${title}: ${pages.length} pages`);
      assert.ok(Math.abs(pages[0][1] / 72 - paperHeight) < 0.05, `${title}: not landscape`);
    }

    await call("Page.close");
  }
} finally {
  // If it were killed, its helpers would still be writing to the profile. It may not stop to reply.
  sessionId = undefined;
  await call("Browser.close").catch(() => {});
  await closed;
  server.close();
  server.closeAllConnections();
  fs.rmSync(profile, { recursive: true, force: true, maxRetries: 10 });
}
