#!/usr/bin/env node
// A press that's made while the page is planning is heard after the redraw, when another row may be
// under it. A page test's clock stands still during a step, so this dates presses through Chromium.
import { spawn } from "node:child_process";
import { once } from "node:events";
import { mkdtempSync, readFile, rmSync } from "node:fs";
import { createServer } from "node:http";
import { tmpdir } from "node:os";
import { extname, join } from "node:path";
import { setTimeout as sleep } from "node:timers/promises";

const types = { ".html": "text/html", ".js": "text/javascript", ".css": "text/css" };
const server = createServer((request, reply) => {
  const file = join(process.env.SITE, request.url === "/" ? "index.html" : request.url);
  readFile(file, (error, body) => {
    reply.writeHead(error ? 404 : 200, { "content-type": types[extname(file)] ?? "text/plain" }).end(body);
  });
}).listen(0, "127.0.0.1");
await once(server, "listening");

// A container may have no way to sandbox Chromium, and it only opens this page.
const profile = mkdtempSync(join(tmpdir(), "busy-"));
const flags = ["--headless", "--no-sandbox", "--remote-debugging-pipe", `--user-data-dir=${profile}`];
const chromium = spawn(process.env.CHROME_PATH ?? "chromium", flags, {
  stdio: ["ignore", "ignore", "ignore", "pipe", "pipe"],
});
process.on("exit", () => chromium.kill());
setTimeout(() => {
  throw new Error("Chromium took over five minutes.");
}, 300_000).unref();

const waiting = [];
let unread = "";
chromium.stdio[4].setEncoding("utf8").on("data", (text) => {
  const messages = (unread + text).split("\0");
  unread = messages.pop();
  for (const { id, result } of messages.map((message) => JSON.parse(message))) waiting[id]?.(result);
});

let sessionId;
const send = (method, params) =>
  new Promise((resolve) => {
    const id = waiting.push(resolve) - 1;
    chromium.stdio[3].write(`${JSON.stringify({ id, method, params, sessionId })}\0`);
  });
const evaluate = async (expression) =>
  (await send("Runtime.evaluate", { expression, returnByValue: true }))?.result.value;

const { targetId } = await send("Target.createTarget", { url: `http://127.0.0.1:${server.address().port}/` });
({ sessionId } = await send("Target.attachToTarget", { targetId, flatten: true }));
await send("Emulation.setDeviceMetricsOverride", { width: 1280, height: 1100, deviceScaleFactor: 1, mobile: false });
while (!(await evaluate(`document.querySelector(".suggestions button") !== null`))) await sleep(100);

const now = () => Date.now() / 1000;
const control = (label) =>
  `[...document.querySelectorAll("button, input, textarea, .grab")]
    .find((it) => (it.ariaLabel ?? it.textContent) === ${JSON.stringify(label)})`;
const focus = (label) => evaluate(`${control(label)}.focus()`);
const focused = () => evaluate("document.activeElement.ariaLabel ?? document.activeElement.textContent");
const diameters = () => evaluate(`[...document.querySelectorAll("[aria-label^=Diameter]")].map((it) => it.value).join()`);

const keys = {
  Enter: { key: "Enter", text: "\r", windowsVirtualKeyCode: 13 },
  Space: { key: " ", text: " ", windowsVirtualKeyCode: 32 },
};

// A key that's held repeats once before it's let go.
const pressKey = (name, down, up) =>
  Promise.all([
    send("Input.dispatchKeyEvent", { ...keys[name], type: "keyDown", timestamp: down }),
    down < up && send("Input.dispatchKeyEvent", { ...keys[name], type: "keyDown", autoRepeat: true, timestamp: up }),
    send("Input.dispatchKeyEvent", { ...keys[name], type: "keyUp", timestamp: up }),
  ]);

// Each of these presses a button as if at the time `down`, and lets it go as if at `up`.
const ways = {
  async mouse(label, down, up) {
    const click = { ...(await middleOf(label)), button: "left", clickCount: 1 };
    await send("Input.dispatchMouseEvent", { ...click, type: "mousePressed", timestamp: down });
    await send("Input.dispatchMouseEvent", { ...click, type: "mouseReleased", timestamp: up });
  },
  async finger(label, down, up) {
    await send("Input.dispatchTouchEvent", { type: "touchStart", touchPoints: [await middleOf(label)], timestamp: down });
    await send("Input.dispatchTouchEvent", { type: "touchEnd", touchPoints: [], timestamp: up });
  },
  Enter: (label, down, up) => focus(label).then(() => pressKey("Enter", down, up)),
  Space: (label, down, up) => focus(label).then(() => pressKey("Space", down, up)),
};

async function middleOf(label) {
  const box = await evaluate(`${control(label)}.getBoundingClientRect().toJSON()`);
  return { x: box.x + box.width / 2, y: box.y + box.height / 2 };
}

async function activate(label) {
  await evaluate(`${control(label)}.click()`);
  await sleep(200);
}

async function type(label, text) {
  await focus(label);
  await evaluate("document.activeElement.select()");
  await send("Input.insertText", { text });
}

async function isChangedBy(press) {
  const before = await evaluate("localStorage.job");
  await press();
  await sleep(200);
  return (await evaluate("localStorage.job")) !== before;
}

function fail(message) {
  console.log(message);
  process.exitCode = 1;
}

// Has the page plan again, and returns a time from just before that.
async function replan() {
  await type("Depth, mm", (await evaluate(`${control("Depth, mm")}.value`)) === "18" ? "17" : "18");
  const start = now();
  await pressKey("Enter");
  return start;
}

const buttons = [
  ["corner C", "Apply suggestion 1"],
  ["corner C", "Remove cutter 2"],
  ["corner E", "Remove corner"],
  ["side A", "Add a corner"],
  ["island A1", "Remove island"],
];
await sleep(500);
for (const [handle, label] of buttons) {
  for (const [way, press] of Object.entries(ways)) {
    await focus(handle);
    for (const isHeld of [false, true]) {
      const start = await replan();
      if (await isChangedBy(() => press(label, start, isHeld ? now() : start))) {
        fail(`"${label}" took a press by ${way} that ${isHeld ? "began" : "was made"} before it was drawn.`);
        await activate("Undo");
        await focus(handle);
      } else if (way in keys && (await focused()) !== label) {
        fail(`"${label}" lost the focus when it dropped ${way}.`);
      }
    }

    if (await isChangedBy(() => press(label, now(), now() + 0.01))) await activate("Undo");
    else fail(`"${label}" did nothing when pressed by ${way}.`);
  }
}

// A button that's beside nothing still takes a late key.
const start = await replan();
if (!(await isChangedBy(() => ways.Enter("Undo", start, start)))) fail(`"Undo" dropped a late Enter.`);

// This part takes some seconds to plan with only a Ø0.5, and the second press is made meanwhile.
await activate("Part as text");
await type(
  "Text of the part",
  "block 500 500\ndepth 10\npocket\n10 10 100\n490 10 100\n490 490 100\n10 490 100\nisland\ncircle 250 250 200",
);
await activate("Load");
while ((await diameters()).split(",").length > 2) await activate("Remove cutter 2");
await type("Diameter of cutter 2", "0.5");
await pressKey("Enter");
for (const key of Object.keys(keys)) {
  await sleep(500);
  await focus("Remove cutter 1");
  await Promise.all([pressKey(key), sleep(100).then(() => pressKey(key))]);
  if ((await diameters()) !== "0.5") fail(`A second press of ${key} removed a second cutter.`);
  if ((await focused()) !== "Remove cutter 1") fail(`A second press of ${key} lost the focus.`);
  await activate("Undo");
  if ((await diameters()) !== "16,0.5") fail(`One Undo didn't bring the Ø16 back after ${key}.`);
}

// Unlike a kill, this has Chromium finish writing its profile first.
send("Browser.close");
await once(chromium, "exit");
server.close();
rmSync(profile, { recursive: true, force: true, maxRetries: 10 });
