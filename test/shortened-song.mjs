#!/usr/bin/env node
// Shortens the opening song just as its new last week ends, in real time. The worker's player is a
// little ahead of what's heard, so it may already be past the new end.
import assert from "node:assert/strict";
import { readFileSync } from "node:fs";
import { eavesdrop, in_chromium } from "./chromium.mjs";

const song = { ...JSON.parse(readFileSync("site/src/golden/opening.json")), title: "Mine" };

// This runs in the page. The song has 128 seconds, and week 15 ends after 120 of them.
function shorten_at(ms_before) {
  const heard = parseFloat(document.querySelector("#playhead")?.style.left) * 1280;
  if (!(window.is_sounding?.() && heard >= 120_000 - ms_before)) return requestAnimationFrame(() => shorten_at(ms_before));
  const bars = document.querySelector("#count-Bars");
  bars.value = "60";
  bars.dispatchEvent(new Event("change", { bubbles: true }));
  window.is_shortened = true;
}

await in_chromium(async ({ evaluate, until, open }) => {
  for (const ms_before of [190, 120, 90, 60, 30]) {
    await open(song);
    await evaluate(`(${eavesdrop})()`);
    await evaluate(`document.querySelector("#week-14").click()`);
    await evaluate(`[...document.querySelectorAll("button")].find((it) => it.textContent === "Keep this week").click()`);
    await evaluate(`(${shorten_at})(${ms_before})`);
    await until("window.is_shortened");

    // If it played on, that would take two minutes, which is longer than `until` waits.
    await until(`document.querySelector("[aria-label=Play]") !== null && !is_sounding()`);
    assert.equal(await evaluate(`document.querySelector("#clock").textContent`), "Bar 1 of 60 · 0:00 / 2:00");
  }
});
