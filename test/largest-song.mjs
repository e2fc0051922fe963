#!/usr/bin/env node
// Clicks each career in the largest song, in Chromium, and counts the processor time that it takes.
// That's compared with the same song with no crown, so a slow or busy machine makes no difference.
import assert from "node:assert/strict";
import { in_chromium } from "./chromium.mjs";

const cells = Array.from({ length: 960 }, (_, cell) => ({ row: cell % 15, step: Math.floor(cell / 15), length: 1 }));
const song = {
  title: "Largest",
  curve: { levels: Array(192).fill(50) },
  bars: 192,
  phrase_bars: 4,
  tempo: 120,
  home_key: { tonic: 0, scale: "major" },
  loops: Array.from({ length: 10 }, (_, slot) => ({ slot, name: `Hook ${slot}`, instrument: "lead", bars: 4, notes: cells })),
  rivals: [],
};

await in_chromium(async ({ call, evaluate, until, open, sessionId }) => {
  const seconds_used = async () =>
    (await call("Performance.getMetrics", {}, sessionId)).metrics.find((it) => it.name === "ThreadTime").value;

  // The median of the five careers.
  async function seconds_a_click(saved) {
    await open(saved);
    const times = [];
    for (let index = 0; index < 5; index++) {
      const career = `document.querySelectorAll(".careers button")[${index}]`;
      const before = await seconds_used();
      await evaluate(`${career}.click()`);
      await until(`${career}.ariaPressed === "true"`);
      times.push((await seconds_used()) - before);
    }

    return times.sort((one, other) => one - other)[2];
  }

  await call("Performance.enable", {}, sessionId);
  const usual = await seconds_a_click(song);
  const crowned = await seconds_a_click({ ...song, reserved: 0 });
  assert.ok(crowned < 3 * usual, `a click takes ${crowned.toFixed(2)} s, and ${usual.toFixed(2)} s with no crown`);
});
