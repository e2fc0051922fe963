#!/usr/bin/env node
// Plays the built page in Chromium, in real time, with the worker that a page test can't run, and
// then downloads the longest WAV.
// A slow machine only makes things happen later, so no check has a tight upper limit.
import assert from "node:assert/strict";
import { spawn } from "node:child_process";
import { once } from "node:events";
import { existsSync, mkdtempSync, readFileSync, statSync, writeFileSync } from "node:fs";
import { rm } from "node:fs/promises";
import { createServer } from "node:http";
import { tmpdir } from "node:os";
import { extname, join } from "node:path";
import { setTimeout as sleep } from "node:timers/promises";

const { SITE, SKIP_FILE, STET_NO_BROWSER_SANDBOX, CHROME_PATH = "chromium" } = process.env;
const types = { ".html": "text/html", ".js": "text/javascript", ".css": "text/css", ".svg": "image/svg+xml" };

if (process.getuid() === 0 && !STET_NO_BROWSER_SANDBOX) {
  writeFileSync(SKIP_FILE, "Chromium has no sandbox as root. To go without, set STET_NO_BROWSER_SANDBOX=1.");
  process.exit(0);
}

// Its only loop is the reserved hook, so it's silent until the peak, which is week 2 of 2.
const song = {
  title: "Live",
  curve: { levels: Array.from({ length: 192 }, (_, point) => (point < 96 ? 30 : 96)) },
  bars: 8,
  phrase_bars: 4,
  tempo: 180,
  home_key: { tonic: 0, scale: "major" },
  loops: [
    { slot: 0, name: "Hook", instrument: "lead", bars: 1, octave: 0, notes: [{ row: 7, step: 0, length: 16 }] },
  ],
  rivals: [],
  reserved: 0,
};
const seconds_per_bar = 240 / song.tempo;

// This runs in the page, and listens to whatever goes to the speakers.
function eavesdrop() {
  const connect = AudioNode.prototype.connect;
  AudioNode.prototype.connect = function (target) {
    const ear = new AnalyserNode(this.context);
    const samples = new Float32Array(ear.fftSize);
    const began = this.context.currentTime;
    connect.call(this, ear);
    window.context = this.context;
    window.seconds_played = () => this.context.currentTime - began;
    window.is_sounding = () => (ear.getFloatTimeDomainData(samples), samples.some((it) => Math.abs(it) > 0.002));
    return connect.call(this, target);
  };
}

const server = createServer((request, response) => {
  const path = join("/", new URL(request.url, address).pathname).replace(/\/$/, "/index.html");
  try {
    const body = readFileSync(join(SITE, path));
    response.writeHead(200, { "content-type": types[extname(path)] ?? "application/octet-stream" }).end(body);
  } catch {
    response.writeHead(404).end();
  }
});
await once(server.listen(0, "127.0.0.1"), "listening");
const address = `http://127.0.0.1:${server.address().port}/`;

const profile = mkdtempSync(join(tmpdir(), "built-page-"));
const flags = ["--headless", "--remote-debugging-pipe", "--mute-audio", `--user-data-dir=${profile}`];
if (STET_NO_BROWSER_SANDBOX) flags.push("--no-sandbox");
const chromium = spawn(CHROME_PATH, flags, { stdio: ["ignore", "ignore", "ignore", "pipe", "pipe"] });
const exited = new Promise((resolve) => chromium.on("exit", resolve));

// Chromium's debugging protocol is JSON, with a zero byte after each message.
const waiting = new Map();
let unread = "";
chromium.stdio[4].setEncoding("utf8").on("data", (text) => {
  const messages = (unread + text).split("\0");
  unread = messages.pop();
  for (const message of messages.map((it) => JSON.parse(it))) waiting.get(message.id)?.(message);
});

async function call(method, params = {}, sessionId = undefined) {
  const id = waiting.size + 1;
  chromium.stdio[3].write(JSON.stringify({ id, method, params, sessionId }) + "\0");
  const answer = new Promise((resolve) => waiting.set(id, resolve));
  const reply = await Promise.race([answer, sleep(60_000, { error: "no answer" }, { ref: false })]);
  assert.equal(reply.error, undefined, method);
  return reply.result;
}

async function wait_for(what, is_ready, seconds) {
  for (const deadline = Date.now() + seconds * 1000; !(await is_ready()); await sleep(20)) {
    assert.ok(Date.now() < deadline, `gave up waiting for ${what}`);
  }
}

try {
  const { targetId } = await call("Target.createTarget", { url: "about:blank" });
  const { sessionId } = await call("Target.attachToTarget", { targetId, flatten: true });
  const evaluate = async (expression) =>
    (await call("Runtime.evaluate", { expression, userGesture: true }, sessionId)).result.value;
  const until = (expression) => wait_for(expression, () => evaluate(expression), 60);
  const open = async (saved) => {
    await call("Page.navigate", { url: `${address}record.svg` }, sessionId);
    await until(`location.pathname === "/record.svg"`);
    await evaluate(`localStorage.setItem("song", ${JSON.stringify(JSON.stringify(saved))})`);
    await call("Page.navigate", { url: address }, sessionId);
    await until(`document.querySelector("#clock")?.textContent.startsWith("Bar 1 of ${saved.bars} ")`);
  };

  await open(song);
  await evaluate(`(${eavesdrop})()`);
  await evaluate(`document.querySelector("[aria-label=Play]").click()`);

  // The first sound is the fill, in bar 4. The hook would have been heard from bar 1.
  await until("window.is_sounding?.()");
  assert.ok((await evaluate("seconds_played()")) >= 3 * seconds_per_bar, "there was sound too soon");

  // Behind another tab the page has no frames, so only the player's position can end the song.
  await call("Target.createTarget", { url: "about:blank" });
  await until("document.hidden");
  await until(`seconds_played() > ${6 * seconds_per_bar} && is_sounding()`);
  await until(`document.querySelector("[aria-label=Play]") !== null`);
  assert.ok((await evaluate("seconds_played()")) >= 8 * seconds_per_bar - 0.2, "the song ended too soon");
  await until("!is_sounding()");

  // The browser suspends the sound, as for a phone call, for longer than the song has left.
  const click = (label) => evaluate(`document.querySelector("[aria-label='${label}']").click()`);
  const shows = (label) => `document.querySelector("[aria-label='${label}']") !== null`;
  await call("Target.activateTarget", { targetId });
  await click("Play from week 2");
  await until("is_sounding() && Boolean(context.suspend())");
  await sleep(5 * seconds_per_bar * 1000);
  assert.ok(await evaluate(shows("Pause")), "the page ended a song that the player is still in");
  await evaluate("context.resume()");
  await until(`${shows("Play")} && !is_sounding()`);

  // The browser refuses to wake the sound at any one press. Every press after it still has to work.
  const presses = ["Play from week 2", "Play from week 2", "Pause"];
  const warns = `document.querySelector(".deck [role=alert]") !== null`;
  for (const refused of presses.keys()) {
    for (const [index, label] of [...presses, ...presses].entries()) {
      if (index === refused) {
        await evaluate(`context.resume = () => (delete context.resume, Promise.reject(new DOMException()))`);
      }

      await click(label);
      await until(`is_sounding() === ${label !== "Pause"} && (${warns}) === ${index === refused}`);
    }
  }

  // The largest file that the page can make: 192 bars at 60 beats a minute, which is 768 seconds.
  await call("Browser.setDownloadBehavior", { behavior: "allow", downloadPath: profile });
  await open({ ...song, bars: 192, tempo: 60 });
  await evaluate(`[...document.querySelectorAll("button")].find((it) => it.textContent === "WAV").click()`);
  const wav = join(profile, "Live.wav");
  await wait_for("the WAV", () => existsSync(wav), 300);
  assert.equal(statSync(wav).size, 44 + 768 * 44_100 * 4);
} finally {
  chromium.kill();
  await exited;
  server.close();

  // Chromium's helpers may still be writing, and unlike rmSync, this lists the folder at each retry.
  await rm(profile, { recursive: true, force: true, maxRetries: 10 });
}
