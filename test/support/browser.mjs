// Serves the built site and drives a real Chromium, for what a page test can't show.
import { spawn } from "node:child_process";
import { once } from "node:events";
import fs from "node:fs";
import http from "node:http";
import os from "node:os";
import path from "node:path";
import { setTimeout as sleep } from "node:timers/promises";

const types = { ".html": "text/html", ".js": "text/javascript", ".css": "text/css" };

// Runs `steps` with a function that starts Chromium, always on one profile, and then tidies up.
export async function withSite(steps, timeout = 120_000) {
  const server = http.createServer((request, response) => {
    const { pathname } = new URL(request.url, "http://127.0.0.1");
    const file = path.join(process.env.SITE, pathname === "/" ? "index.html" : pathname);
    fs.readFile(file, (error, body) => {
      response.writeHead(error ? 404 : 200, { "content-type": types[path.extname(file)] ?? "" });
      response.end(body);
    });
  });
  await once(server.listen(0, "127.0.0.1"), "listening");

  const profile = fs.mkdtempSync(path.join(os.tmpdir(), "weather-map-"));
  let latest;
  try {
    await steps(() => (latest = start(profile, `http://127.0.0.1:${server.address().port}/`, timeout)));
  } finally {
    await latest?.close();
    server.close();
    server.closeAllConnections();
    fs.rmSync(profile, { recursive: true, force: true, maxRetries: 10 });
  }
}

function start(profile, url, timeout) {
  // It only opens this site. Chromium's own sandbox won't start for root.
  const flags = ["--headless", "--remote-debugging-pipe", `--user-data-dir=${profile}`];
  const browser = spawn(
    process.env.CHROME_PATH || process.env.CHROME || "chromium",
    process.getuid?.() === 0 ? [...flags, "--no-sandbox"] : flags,
    { stdio: ["ignore", "ignore", "ignore", "pipe", "pipe"], timeout, detached: true },
  );
  const closed = once(browser, "close");
  for (const pipe of browser.stdio.slice(3)) pipe.on("error", () => {}); // `call` reports it.

  // The DevTools protocol is JSON, with a zero byte after each message.
  const waiting = new Map();
  let unread = "", lastId = 0;
  browser.stdio[4].setEncoding("utf8").on("data", (text) => {
    const messages = (unread + text).split("\0");
    unread = messages.pop();
    for (const message of messages.map((it) => JSON.parse(it))) waiting.get(message.id)?.(message);
  });

  async function call(method, params = {}, sessionId) {
    browser.stdio[3].write(JSON.stringify({ id: ++lastId, method, params, sessionId }) + "\0");
    const { result, error } = await Promise.race([
      new Promise((resolve) => waiting.set(lastId, resolve)),
      closed.then(() => ({ error: { message: "Chromium has stopped" } })),
    ]);
    if (error) throw new Error(`${method}: ${error.message}`);
    return result;
  }

  return {
    // Opens the page in a new tab, which runs `source` first.
    async open(source = "") {
      const { targetId } = await call("Target.createTarget", { url: "about:blank" });
      const { sessionId } = await call("Target.attachToTarget", { targetId, flatten: true });
      const tab = {
        call: (method, params) => call(method, params, sessionId),
        evaluate: async (expression) =>
          (await tab.call("Runtime.evaluate", { expression, returnByValue: true })).result.value,
        click: (label) => tab.evaluate(`[...document.querySelectorAll("button")]
          .find((button) => (button.textContent.trim() || button.ariaLabel) === ${JSON.stringify(label)}).click()`),
        async until(expression, seconds = 30) {
          for (let tries = 0; !(await tab.evaluate(expression)); tries++) {
            if (tries === 20 * seconds) throw new Error(`never true: ${expression}`);
            await sleep(50);
          }
        },
      };

      await tab.call("Page.enable");
      await tab.call("Page.addScriptToEvaluateOnNewDocument", { source });
      await tab.call("Page.navigate", { url });
      await tab.until(`document.querySelector(".sheet") !== null`);
      return tab;
    },

    // It has a process group of its own, so its helpers die with it, as in a crash.
    async kill() {
      process.kill(-browser.pid, "SIGKILL");
      await closed;
    },

    // If it were killed, its helpers would still be writing to the profile. It may not stop to reply.
    async close() {
      await call("Browser.close").catch(() => {});
      await closed;
    },
  };
}

export const showHour = (tab, hour) => tab.evaluate(`{
  const slider = document.querySelector("[aria-label=Hour]");
  slider.value = ${hour};
  slider.dispatchEvent(new Event("input", { bubbles: true }));
}`);

// Presses keys on the map.
export const press = (tab, ...keys) => tab.evaluate(`for (const key of ${JSON.stringify(keys)}) document
  .querySelector("#surface").dispatchEvent(new KeyboardEvent("keydown", { key, bubbles: true }))`);

// An expression for the sheet's title.
export const title = `document.querySelector(".sheet h2").textContent`;
