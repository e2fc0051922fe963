#!/usr/bin/env node
// Plays the built page in a browser that can't make its sound. The page has to say so, and then
// follow the song and end it by its own clock.
import assert from "node:assert/strict";
import { click, in_chromium, opening_song, shows, text_of, warning } from "./chromium.mjs";

// This runs in the page. Time then passes only when it's told to, so a busy machine misses nothing.
function stop_time() {
  let now = Math.ceil(performance.now());
  performance.now = () => now;
  window.let_pass = (seconds) => (now += seconds * 1000);
}

await in_chromium(async ({ evaluate, until, open }) => {
  // The second of these is what a page without https lacks.
  for (const part of ["window.AudioContext", "BaseAudioContext.prototype.audioWorklet"]) {
    await open(opening_song);
    await evaluate(`delete ${part}; (${stop_time})()`);
    await evaluate(click("Play from week 16"));
    await until(`${warning} !== ""`);
    assert.equal(await evaluate(warning), "This browser won't play the sound. It needs Web Audio, on an https page.");

    await evaluate("let_pass(4.5)");
    await until(`${text_of("#clock")} === "Bar 63 of 64 · 2:04 / 2:08" && ${shows("Pause")}`);
    await evaluate("let_pass(4)");
    await until(`${text_of("#clock")} === "Bar 1 of 64 · 0:00 / 2:08" && ${shows("Play")}`);
  }
});
