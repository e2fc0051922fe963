// What the scripts share. It serves the built page, and drives it in Chromium.
import assert from "node:assert/strict";
import { spawn } from "node:child_process";
import { once } from "node:events";
import { mkdtempSync, readFileSync, writeFileSync } from "node:fs";
import { rm } from "node:fs/promises";
import { createServer } from "node:http";
import { tmpdir } from "node:os";
import { extname, join } from "node:path";
import { setTimeout as sleep } from "node:timers/promises";

const { SITE, SKIP_FILE, STET_NO_BROWSER_SANDBOX, CHROME_PATH = "chromium" } = process.env;
const types = { ".html": "text/html", ".js": "text/javascript", ".css": "text/css", ".svg": "image/svg+xml" };

if (process.getuid() === 0 && !STET_NO_BROWSER_SANDBOX) {
  writeFileSync(SKIP_FILE, "Chromium has no sandbox as root. To go without, set STET_NO_BROWSER_SANDBOX=1.");
  process.exit(0);
}

// The song that the page opens with, as it was once saved.
export const opening_song = JSON.parse(readFileSync("site/src/golden/opening.json"));

// These give expressions for the page to evaluate. A button's label is its aria-label, or its text.
export const button = (label) =>
  `[...document.querySelectorAll("button")].find((it) => (it.ariaLabel ?? it.textContent) === "${label}")`;
export const shows = (label) => `${button(label)} !== undefined`;
export const click = (label) => `${button(label)}.click()`;
export const text_of = (selector) => `(document.querySelector("${selector}")?.textContent ?? "")`;
export const warning = text_of(".deck [role=alert]");

export async function wait_for(what, is_ready, seconds) {
  for (const deadline = Date.now() + seconds * 1000; !(await is_ready()); await sleep(20)) {
    assert.ok(Date.now() < deadline, `gave up waiting for ${what}`);
  }
}

// This runs in the page, and listens to whatever goes to the speakers.
export function eavesdrop() {
  const connect = AudioNode.prototype.connect;
  AudioNode.prototype.connect = function (target) {
    const ear = new AnalyserNode(this.context);
    const samples = new Float32Array(ear.fftSize);
    const began = this.context.currentTime;
    connect.call(this, ear);
    window.context = this.context;
    window.seconds_played = () => this.context.currentTime - began;
    window.is_sounding = () => (ear.getFloatTimeDomainData(samples), samples.some((it) => Math.abs(it) > 0.002));
    return connect.call(this, target);
  };
}

export async function in_chromium(run) {
  // The connection is down for any address that `network.is_cut` picks.
  const network = { is_cut: () => false };
  const server = createServer((request, response) => {
    if (network.is_cut(request.url)) return request.socket.destroy();
    const path = join("/", new URL(request.url, address).pathname).replace(/\/$/, "/index.html");
    try {
      const body = readFileSync(join(SITE, path));
      response.writeHead(200, { "content-type": types[extname(path)] ?? "application/octet-stream" }).end(body);
    } catch {
      response.writeHead(404).end();
    }
  });
  await once(server.listen(0, "127.0.0.1"), "listening");
  const address = `http://127.0.0.1:${server.address().port}/`;

  const profile = mkdtempSync(join(tmpdir(), "built-page-"));
  const flags = ["--headless", "--remote-debugging-pipe", "--mute-audio", `--user-data-dir=${profile}`];
  if (STET_NO_BROWSER_SANDBOX) flags.push("--no-sandbox");
  const chromium = spawn(CHROME_PATH, flags, { stdio: ["ignore", "ignore", "ignore", "pipe", "pipe"] });
  const exited = new Promise((resolve) => chromium.on("exit", resolve));

  // Chromium's debugging protocol is JSON, with a zero byte after each message.
  const waiting = new Map();
  let unread = "";
  chromium.stdio[4].setEncoding("utf8").on("data", (text) => {
    const messages = (unread + text).split("\0");
    unread = messages.pop();
    for (const message of messages.map((it) => JSON.parse(it))) waiting.get(message.id)?.(message);
  });

  async function call(method, params = {}, sessionId = undefined) {
    const id = waiting.size + 1;
    chromium.stdio[3].write(JSON.stringify({ id, method, params, sessionId }) + "\0");
    const answer = new Promise((resolve) => waiting.set(id, resolve));
    const reply = await Promise.race([answer, sleep(60_000, { error: "no answer" }, { ref: false })]);
    assert.equal(reply.error, undefined, method);
    return reply.result;
  }

  try {
    const { targetId } = await call("Target.createTarget", { url: "about:blank" });
    const { sessionId } = await call("Target.attachToTarget", { targetId, flatten: true });
    const evaluate = async (expression) =>
      (await call("Runtime.evaluate", { expression, userGesture: true }, sessionId)).result.value;
    const until = (expression) => wait_for(expression, () => evaluate(expression), 60);
    const open = async (saved) => {
      await call("Page.navigate", { url: `${address}record.svg` }, sessionId);
      await until(`location.pathname === "/record.svg"`);
      await evaluate(`localStorage.setItem("song", ${JSON.stringify(JSON.stringify(saved))})`);
      await call("Page.navigate", { url: address }, sessionId);
      await until(`${text_of("#clock")}.startsWith("Bar 1 of ${saved.bars} ")`);
    };

    // Holds a button of the mouse down through some places, each a fraction of the element's width.
    // With just one, it's a click.
    const drag = async (element, places, { held = "left", clickCount = 1 } = {}) => {
      await evaluate(`${element}.scrollIntoView({ block: "center" })`);
      const box = JSON.parse(await evaluate(`JSON.stringify(${element}.getBoundingClientRect())`));
      const send = (type, place) => {
        const [x, y] = [box.x + place * box.width, box.y + box.height / 2];
        return call("Input.dispatchMouseEvent", { type, x, y, button: held, clickCount }, sessionId);
      };

      for (const [index, place] of places.entries()) await send(index === 0 ? "mousePressed" : "mouseMoved", place);
      await send("mouseReleased", places.at(-1));
    };

    await run({ call, evaluate, until, open, drag, targetId, sessionId, profile, network });
  } finally {
    chromium.kill();
    await exited;
    server.close();

    // Chromium's helpers may still be writing, and unlike rmSync, this lists the folder at each retry.
    await rm(profile, { recursive: true, force: true, maxRetries: 10 });
  }
}
