#!/usr/bin/env node
// Plays the built page in Chromium, in real time, with the worker that a page test can't run, and
// then downloads the longest WAV.
// A slow machine only makes things happen later, so no check has a tight upper limit.
import assert from "node:assert/strict";
import { existsSync, statSync } from "node:fs";
import { join } from "node:path";
import { setTimeout as sleep } from "node:timers/promises";
import { click, eavesdrop, in_chromium, shows, wait_for, warning } from "./chromium.mjs";

// Its only loop is the crowned hook, so it's silent until the peak, which is week 2 of 2.
const song = {
  title: "Live",
  curve: { levels: Array.from({ length: 192 }, (_, point) => (point < 96 ? 30 : 96)) },
  bars: 8,
  phrase_bars: 4,
  tempo: 180,
  home_key: { tonic: 0, scale: "major" },
  loops: [
    { slot: 0, name: "Hook", instrument: "lead", bars: 1, octave: 0, notes: [{ row: 7, step: 0, length: 16 }] },
  ],
  rivals: [],
  reserved: 0,
};
const seconds_per_bar = 240 / song.tempo;

await in_chromium(async ({ call, evaluate, until, open, targetId, profile }) => {
  await open(song);
  await evaluate(`(${eavesdrop})()`);
  await evaluate(click("Play"));

  // The first sound is the fill, in bar 4. The hook would have been heard from bar 1.
  await until("window.is_sounding?.()");
  assert.ok((await evaluate("seconds_played()")) >= 3 * seconds_per_bar, "there was sound too soon");

  // Behind another tab the page has no frames, so only the player's position can end the song.
  await call("Target.createTarget", { url: "about:blank" });
  await until("document.hidden");
  await until(`seconds_played() > ${6 * seconds_per_bar} && is_sounding()`);
  await until(shows("Play"));
  assert.ok((await evaluate("seconds_played()")) >= 8 * seconds_per_bar - 0.2, "the song ended too soon");
  await until("!is_sounding()");

  // The browser suspends the sound, as for a phone call, for longer than the song has left.
  await call("Target.activateTarget", { targetId });
  await evaluate(click("Play from week 2"));
  await until("is_sounding() && Boolean(context.suspend())");
  await sleep(5 * seconds_per_bar * 1000);
  assert.ok(await evaluate(shows("Pause")), "the page ended a song that the player is still in");
  await evaluate("context.resume()");
  await until(`${shows("Play")} && !is_sounding()`);

  // The browser refuses to wake the sound at any one press. Every press after it still has to work.
  const presses = ["Play from week 2", "Play from week 2", "Pause"];
  for (const refused of presses.keys()) {
    for (const [index, label] of [...presses, ...presses].entries()) {
      if (index === refused) {
        await evaluate(`context.resume = () => (delete context.resume, Promise.reject(new DOMException()))`);
      }

      await evaluate(click(label));
      await until(`is_sounding() === ${label !== "Pause"} && (${warning} !== "") === ${index === refused}`);
    }
  }

  // The largest file that the page can make: 192 bars at 60 beats a minute, which is 768 seconds.
  await call("Browser.setDownloadBehavior", { behavior: "allow", downloadPath: profile });
  await open({ ...song, bars: 192, tempo: 60 });
  await evaluate(click("WAV"));
  const wav = join(profile, "Live.wav");
  await wait_for("the WAV", () => existsSync(wav), 300);
  assert.equal(statSync(wav).size, 44 + 768 * 44_100 * 4);
});
