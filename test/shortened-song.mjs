#!/usr/bin/env node
// Shortens the opening song just as its new last week ends, in real time. The worker's player is a
// little ahead of what's heard, so it may already be past the new end.
import assert from "node:assert/strict";
import { click, eavesdrop, in_chromium, opening_song, shows, text_of } from "./chromium.mjs";

// This runs in the page. The song has 128 seconds, and week 15 ends after 120 of them.
function shorten_at(ms_before) {
  const heard = parseFloat(document.querySelector("#playhead")?.style.left) * 1280;
  if (!(window.is_sounding?.() && heard >= 120_000 - ms_before)) return requestAnimationFrame(() => shorten_at(ms_before));
  const bars = document.querySelector("#count-Bars");
  bars.value = "60";
  bars.dispatchEvent(new Event("change", { bubbles: true }));
  window.is_shortened = true;
}

await in_chromium(async ({ evaluate, until, open }) => {
  for (const ms_before of [190, 120, 90, 60, 30]) {
    await open(opening_song);
    await evaluate(`(${eavesdrop})()`);
    for (const label of ["Play from week 15", "Keep this week"]) await evaluate(click(label));
    await evaluate(`(${shorten_at})(${ms_before})`);
    await until("window.is_shortened");

    // If it played on, that would take two minutes, which is longer than `until` waits.
    await until(`${shows("Play")} && !is_sounding()`);
    assert.equal(await evaluate(text_of("#clock")), "Bar 1 of 60 · 0:00 / 2:00");
  }
});
