// Steps for the scripts that time the page on scribbled fronts.

// Scribbles with the mouse, each time crossing the map twenty times.
export async function scribble(tab, count) {
  await tab.call("Emulation.setDeviceMetricsOverride", { width: 1280, height: 800, deviceScaleFactor: 1, mobile: false });
  await tab.click("Front");
  const box = await tab.evaluate(`document.querySelector("#surface").getBoundingClientRect().toJSON()`);
  const mouse = (type, front, turn) => tab.call("Input.dispatchMouseEvent", {
    type,
    button: "left",
    x: box.x + box.width * ((front + turn) % 2 ? 0.97 : 0.03),
    y: box.y + box.height * (0.05 + front * 0.01 + turn * 0.04),
  });

  for (let front = 0; front < count; front++) {
    await mouse("mousePressed", front, 0);
    for (let turn = 1; turn <= 20; turn++) await mouse("mouseMoved", front, turn);
    await mouse("mouseReleased", front, 20);
  }
}

export const isWorking = `document.querySelector(".sheet").innerText.includes("Working out")`;

// Gives the longest time for which the page has been held up, in milliseconds, since it was last asked.
export async function watchStalls(tab) {
  await tab.evaluate(`{
    let last = performance.now();
    window.longest = 0;
    window.tick = () => { longest = Math.max(longest, performance.now() - last); last = performance.now(); };
    setInterval(tick, 20);
  }`);
  return () => tab.evaluate(`{ tick(); const found = Math.round(longest); longest = 0; found }`);
}
