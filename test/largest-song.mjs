#!/usr/bin/env node
// Clicks each career in the largest songs, in Chromium, and counts the processor time that it takes.
// That's compared with a song where nothing waits, so a slow or busy machine makes little difference.
import assert from "node:assert/strict";
import { in_chromium } from "./chromium.mjs";

const cells = Array.from({ length: 960 }, (_, cell) => ({ row: cell % 15, step: Math.floor(cell / 15), length: 1 }));
const song = {
  title: "Largest",
  curve: { levels: Array(192).fill(50) },
  bars: 192,
  phrase_bars: 4,
  tempo: 120,
  home_key: { tonic: 0, scale: "major" },
  loops: Array.from({ length: 10 }, (_, slot) => ({ slot, name: `Hook ${slot}`, instrument: "lead", bars: 4, notes: cells })),
  rivals: [],
};

// Each of these makes one of the rules look at as much as it can.
const slots = song.loops.map((part) => part.slot);
const hardest = {
  "ten copies of the crowned hook": { ...song, reserved: 0 },
  "hooks that differ in one late note": {
    ...song,
    loops: song.loops.map((part) => ({ ...part, notes: cells.toSpliced(959 - part.slot, 1) })),
    reserved: 9,
  },
  "nine ticked hooks": { ...song, reserved: 0, ticked: slots.slice(1) },
  "ten rivals": { ...song, reserved: 0, rivals: slots.flatMap((one) => slots.slice(0, one).map((other) => [one, other])) },
};

await in_chromium(async ({ call, evaluate, until, open, sessionId }) => {
  const seconds_used = async () =>
    (await call("Performance.getMetrics", {}, sessionId)).metrics.find((it) => it.name === "ThreadTime").value;

  // The median of the five careers.
  async function seconds_a_click(saved) {
    await open(saved);
    const times = [];
    for (let index = 0; index < 5; index++) {
      const career = `document.querySelectorAll(".careers button")[${index}]`;
      const before = await seconds_used();
      await evaluate(`${career}.click()`);
      await until(`${career}.ariaPressed === "true"`);
      times.push((await seconds_used()) - before);
    }

    return times.sort((one, other) => one - other)[2];
  }

  await call("Performance.enable", {}, sessionId);
  const usual = await seconds_a_click(song);
  assert.ok(usual < 2, `even when nothing waits, a click takes ${usual.toFixed(2)} s`);
  const too_slow = [];
  for (const [name, saved] of Object.entries(hardest)) {
    const seconds = await seconds_a_click(saved);
    console.log(`${name}: ${seconds.toFixed(2)} s, against ${usual.toFixed(2)} s`);
    if (seconds > 3 * usual) too_slow.push(name);
  }

  assert.deepEqual(too_slow, []);
});
