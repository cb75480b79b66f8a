#!/usr/bin/env node
// From 320 px up, every weight and choice on a card shows whole, nothing on it overlaps, and the page
// doesn't scroll sideways. This is a script because a page test can't see that a menu's words are cut.
import { spawn } from "node:child_process";
import { mkdtempSync, readFileSync, rmSync } from "node:fs";
import { createServer } from "node:http";
import { tmpdir } from "node:os";
import { extname, join } from "node:path";

const { SITE, CHROME, CHROME_PATH } = process.env;
const widths = [];
for (let width = 320; width <= 1600; width += width < 480 ? 2 : 20) widths.push(width);

// These are the longest recipe and the heaviest weights, with every menu that a card can have.
const mix = { mix: [{ flour: 1000, water: 1000, salt: 1000, yeast: 1000 }, "kettle"] };
const cards = [
  ...Array(6).fill([mix, { clock: 20 }]),
  ...[
    [mix, "windowpane", 20],
    ["fold", "windowpane", 10],
    ["shape", "taut", 10],
    [{ rest: "cupboard" }, "half_risen", 150],
    [{ bake: [280, true] }, "conker", 75],
  ].flatMap(([work, sign, clock]) => [[work, { sign }], [work, { clock }]]),
].map(([work, ending], at) => ({ id: at + 1, work, ending }));

// This runs in the page.
function findFaults() {
  const faults = [];
  const name = (part) => part.ariaLabel ?? part.textContent;
  const box = (part) => part.getBoundingClientRect();
  const page = document.documentElement;
  if (page.scrollWidth > page.clientWidth) faults.push("the page scrolls sideways");
  const steps = document.querySelectorAll(".step");
  if (steps.length !== 16 || !document.querySelector(".blame li")) faults.push("nothing was baked");
  for (const card of steps) {
    for (const menu of card.querySelectorAll("select")) {
      const free = menu.cloneNode(true);
      free.style = "position: fixed; width: max-content; max-width: none; field-sizing: fixed";
      menu.after(free);
      if (box(menu).width < box(free).width) faults.push(`${name(menu)} is cut short`);
      free.remove();
    }

    const parts = [...card.querySelectorAll(".step-number, h3, .how, select, label, button, li")]
      .filter((part) => part.checkVisibility());
    for (const part of [...parts, ...card.querySelectorAll("input")]) {
      if (part.scrollWidth > part.clientWidth + 1) faults.push(`${name(part)} is cut short`);
      if (box(part).right > box(card).right) faults.push(`${name(part)} runs off its card`);
    }

    parts.forEach((part, at) => parts.slice(0, at).forEach((other) => {
      const [a, b] = [box(part), box(other)];
      const across = Math.min(a.right, b.right) - Math.max(a.left, b.left);
      const down = Math.min(a.bottom, b.bottom) - Math.max(a.top, b.top);
      if (across > 0.5 && down > 0.5) faults.push(`${name(part)} lies over ${name(other)}`);
    }));
  }

  return faults;
}

const types = { ".html": "text/html", ".js": "text/javascript", ".css": "text/css" };
const server = createServer(({ url }, reply) => {
  const file = join(SITE, url === "/" ? "index.html" : url);
  if (!(extname(file) in types)) return reply.writeHead(404).end();
  reply.writeHead(200, { "content-type": types[extname(file)] }).end(readFileSync(file));
}).listen(0, "127.0.0.1");

const profile = mkdtempSync(join(tmpdir(), "cards-fit-"));
const browser = spawn(
  CHROME ?? CHROME_PATH ?? "chromium",
  ["--headless", "--no-sandbox", "--hide-scrollbars", "--remote-debugging-pipe", `--user-data-dir=${profile}`],
  { stdio: ["ignore", "ignore", "ignore", "pipe", "pipe"], timeout: 300_000 },
);
process.exitCode = 1;
process.on("exit", () => browser.kill());
browser.on("close", () => {
  server.close();
  rmSync(profile, { recursive: true, force: true, maxRetries: 5 });
});

// Chromium's DevTools protocol, a call at a time.
let calls = 0, unread = "", answer, sessionId;
browser.stdio[4].setEncoding("utf8").on("data", (more) => {
  const messages = (unread + more).split("\0");
  unread = messages.pop();
  for (const message of messages.map((text) => JSON.parse(text))) if (message.id) answer(message);
});

async function call(method, params) {
  browser.stdio[3].write(JSON.stringify({ id: ++calls, sessionId, method, params }) + "\0");
  const { result, error } = await new Promise((resolve) => (answer = resolve));
  if (error || result.exceptionDetails) throw new Error(JSON.stringify(error ?? result));
  return result;
}

async function inPage(expression) {
  return (await call("Runtime.evaluate", { expression, returnByValue: true })).result.value;
}

async function waitFor(selector) {
  while (!(await inPage(`document.querySelector("${selector}") !== null`))) {
    await new Promise((resolve) => setTimeout(resolve, 50));
  }
}

const { targetId } = await call("Target.createTarget", { url: "about:blank" });
({ sessionId } = await call("Target.attachToTarget", { targetId, flatten: true }));
await call("Page.enable");
await call("Page.addScriptToEvaluateOnNewDocument", {
  source: `localStorage.recipe = ${JSON.stringify(JSON.stringify({ cards, next_id: 17 }))}`,
});
await call("Emulation.setEmulatedMedia", { features: [{ name: "prefers-reduced-motion", value: "reduce" }] });
await call("Page.navigate", { url: `http://127.0.0.1:${server.address().port}/` });
await waitFor(".go button");
await inPage(`document.querySelector(".go button").click()`);
await waitFor(".finding");

let misfits = 0;
for (const hasTouch of [false, true]) {
  await call("Emulation.setTouchEmulationEnabled", { enabled: hasTouch });
  for (const width of widths) {
    await call("Emulation.setDeviceMetricsOverride", { width, height: 800, deviceScaleFactor: 1, mobile: false });
    const faults = await inPage(`(${findFaults})()`);
    if (faults.length > 0) {
      misfits += 1;
      console.log(`${width} px${hasTouch ? ", touch" : ""}: ${faults.slice(0, 3).join("; ")} (${faults.length} in all)`);
    }
  }
}

console.log(`The cards don't fit at ${misfits} of ${2 * widths.length} sizes.`);
process.exitCode = misfits === 0 ? 0 : 1;
browser.kill();
