#!/usr/bin/env node
// Cuts the connection before the built page has loaded its sound, and then restores it. The page
// mustn't blame the browser, and has to play as soon as it can.
import assert from "node:assert/strict";
import { readdirSync } from "node:fs";
import { join } from "node:path";
import { click, eavesdrop, in_chromium, opening_song, shows, text_of, warning } from "./chromium.mjs";

const play = click("Play");
const starts = [
  play,
  click("Play from week 3"),
  click("Hear it alone"),
  `for (const key of ["ArrowUp", "Enter"]) grid.dispatchEvent(new KeyboardEvent("keydown", { key, bubbles: true }))`,
];

await in_chromium(async ({ evaluate, until, open, network }) => {
  // The playhead goes back to where it began, and the song is played from there.
  await open(opening_song);
  await evaluate(`(${eavesdrop})()`);
  network.is_cut = () => true;
  await evaluate(click("Play from week 5"));
  await until(`${warning} !== "" && ${shows("Play")}`);
  assert.equal(await evaluate(text_of("#clock")), "Bar 17 of 64 · 0:32 / 2:08");
  network.is_cut = () => false;
  await evaluate(play);
  await until(`window.is_sounding?.() && ${text_of("#headline")} === "Week 5: up 22 to No. 30"`);

  // The first sound is asked for by `start`, and then by Play, before the connection is back.
  async function lose_and_regain(is_cut, start) {
    await open(opening_song);
    await evaluate(`(${eavesdrop})()`);
    network.is_cut = is_cut;
    for (const attempt of [start, play]) {
      await evaluate(attempt);

      // The clock doesn't run on in silence.
      await until(`${warning} !== "" && !document.querySelector(".record.spinning, #needle")`);
      assert.match(await evaluate(warning), /^The sound couldn't be loaded\./);
    }

    network.is_cut = () => false;
    await evaluate(play);
    await until(`window.is_sounding?.() && ${warning} === ""`);
  }

  for (const start of starts) await lose_and_regain(() => true, start);

  // It may drop between any two of the scripts that the sound needs.
  const scripts = readdirSync(join(process.env.SITE, "assets")).filter((name) => !name.startsWith("main"));
  assert.ok(scripts.length > 0);
  for (const name of scripts) await lose_and_regain((address) => address.includes(name), play);

  // If the browser won't wake the sound either, the page says that only once the sound has loaded.
  await open(opening_song);
  await evaluate("AudioContext.prototype.resume = () => Promise.reject(new DOMException())");
  network.is_cut = () => true;
  await evaluate(play);
  await until(`${warning}.startsWith("The sound couldn't be loaded.") && ${shows("Play")}`);
  network.is_cut = () => false;
  await evaluate(play);
  await until(`${warning} === "The browser won't start the sound just now. Try again."`);
});
