#!/usr/bin/env node
// Presses Print on the built site, has Chromium make the PDF, and counts its pages. A page test can
// measure the print styles, but it doesn't split anything into sheets of paper.
import assert from "node:assert/strict";
import { press, showHour, withSite } from "./support/browser.mjs";

const inches = { Letter: [8.5, 11], A4: [8.27, 11.69] };
const cases = [
  [0, ""],
  [6, "Thistleminster"],
  [7, "Wwwwwwwwwwww Mmmmmmmmmm0"],
  [12, "W".repeat(24)],
  [12, "\uFDFD".repeat(24)], // This is about the widest character that there is.
  [12, "W".repeat(96)], // Only a file can hold a name this long.
];

// Each has a way to open it, and a selector that finds it. A low that's too close to the
// chart's own is refused with a notice.
const refuse = (tab) => press(tab, ...Array(6).fill("ArrowDown"), "Enter");
const failToSave = async (tab) => {
  await tab.evaluate(`Storage.prototype.setItem = () => { throw new Error("full") }`);
  for (const label of ["Southern", "Northern"]) await tab.click(label);
};
const overlays = [
  ["nothing open", () => {}, ".sheet"],
  ["a menu", (tab) => tab.click("Examples"), "[role=menuitem]"],
  ["a notice", refuse, ".toast"],
  ["Stet's own notice", failToSave, "[role=alert]:not(:empty)"],
  ["the Keys dialog", (tab) => tab.click("Keys"), "dialog"],
  ["a notice over the dialog", (tab) => refuse(tab).then(() => tab.click("Keys")), "dialog .toast"],
];

// The towns are under a cold front, which gives them the wordiest forecast.
function chart(count, name) {
  const towns = Array.from({ length: count }, (_, i) => ({ name, at: { x: 300 + i * 50, y: 330 } }));
  const low = { kind: "low", at: { x: 600, y: 390 }, strength: 50, radius: 200 };
  const fronts = [{ kind: "cold", points: [{ x: 250, y: 340 }, { x: 900, y: 340 }] }];
  return { country: { name, land: { seed: 1 }, towns }, centers: { all: [low] }, fronts };
}

function chartWithTracks(name) {
  const at = (i) => ({ x: 675 + (i % 4) * 4, y: 470 + Math.floor(i / 4) * 10 });
  const towns = Array.from({ length: 12 }, (_, i) => ({ name, at: at(i) }));
  const low = { kind: "low", at: { x: 600, y: 300 }, strength: 50, radius: 200, end: { x: 760, y: 280 } };
  const fronts = [{ kind: "occluded", points: [{ x: 600, y: 400 }, { x: 600, y: 700 }] }];
  return { country: { name, land: { seed: 1 }, towns }, centers: { all: [low] }, fronts };
}

// Opens the page on a chart, after running `source`. The chart goes where earlier versions kept it,
// which the page reads until it has saved one.
const openChart = (browser, saved, source = "") =>
  browser.open(`localStorage.setItem("chart", ${JSON.stringify(JSON.stringify(saved))}); ${source}`);

const countComing = `document.querySelectorAll(".forecasts b").length`;

async function expectOnePage(call, what) {
  for (const [paper, [paperWidth, paperHeight]] of Object.entries(inches)) {
    const { data } = await call("Page.printToPDF", { paperWidth, paperHeight, preferCSSPageSize: true });
    const pages = [...atob(data).matchAll(/\/MediaBox \[0 0 ([\d.]+) ([\d.]+)\]/g)];
    const title = `${what}, on ${paper}`;
    assert.equal(pages.length, 1, `${title}: ${pages.length} pages`);
    assert.ok(Math.abs(pages[0][1] / 72 - paperHeight) < 0.05, `${title}: not landscape`);
  }
}

// The size of each page, and all that's drawn on them. The tags for screen readers are left out,
// since Chromium gives none to what's behind a dialog.
async function print(tab) {
  const options = { preferCSSPageSize: true, generateTaggedPDF: false };
  const pdf = atob((await tab.call("Page.printToPDF", options)).data);
  const streams = [...pdf.matchAll(/>> stream\n(.*?)\nendstream/gs)].map(([, bytes]) => bytes);
  assert.ok(streams.length > 0, "the PDF can't be read");
  return pdf.match(/\/MediaBox \[.*?\]/g) + streams.join("");
}

await withSite(async (startBrowser) => {
  const browser = startBrowser();
  for (const [count, name] of cases) {
    // The tab counts the calls to `print` in place of showing a dialog.
    const { call, click, evaluate } = await openChart(browser, chart(count, name), `
      window.prints = 0;
      window.print = () => { window.prints += 1 };`);
    assert.equal(await evaluate(`document.querySelector(".center .reading").textContent`), "963");
    assert.equal(await evaluate(`document.querySelectorAll(".forecasts li").length`), count);
    await click("Print");
    assert.equal(await evaluate("window.prints"), 1, "Print opens the browser's dialog");

    await expectOnePage(call, `${count} towns named "${name}"`);
    await call("Page.close");
  }

  // At +6 h, with a front coming to every town. The worker never answers, and a day this quick needs none.
  const later = [];
  for (const [name, isByButton] of [["W".repeat(24), true], ["W".repeat(24), false], ["W".repeat(96), false]]) {
    const tab = await openChart(browser, chartWithTracks(name), `
      Worker.prototype.postMessage = () => {};
      window.print = () => { window.printed = ${countComing} };`);
    await showHour(tab, 6);
    assert.equal(await tab.evaluate(countComing), 0);
    if (isByButton) {
      await tab.click("Print");
      assert.equal(await tab.evaluate("window.printed"), 12, "Print finishes the forecasts first");
    }

    later.push(await print(tab));
    assert.equal(await tab.evaluate(countComing), 12);
    await expectOnePage(tab.call, `+6 h with towns named "${name}"`);
    await tab.call("Page.close");
  }

  assert.ok(later[0] === later[1], "the browser's own Print finishes the forecasts too");

  // The same in inches, whose readings are longer.
  {
    const tab = await openChart(browser, { ...chartWithTracks("W".repeat(24)), unit: "inches" });
    await showHour(tab, 6);
    await expectOnePage(tab.call, "+6 h in inches");
    assert.equal(await tab.evaluate(countComing), 12);
    assert.equal(await tab.evaluate(`document.querySelector(".center .reading").textContent`), "28.44");
    await tab.call("Page.close");
  }

  // Whatever is open, the browser's own Print gives the very same page.
  let plain;
  for (const [title, open, selector] of overlays) {
    const tab = await openChart(browser, chart(6, "Thistleminster"));
    await open(tab);
    await tab.until(`document.querySelector(${JSON.stringify(selector)})?.checkVisibility()`);
    const drawing = await print(tab);
    assert.ok(drawing === (plain ??= drawing), `the page is different with ${title}`);
    await tab.call("Page.close");
  }
});
