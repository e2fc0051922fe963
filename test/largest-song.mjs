#!/usr/bin/env node
// Clicks each career in the largest songs, in Chromium, and counts the processor time that it takes.
// That's compared with a song where nothing waits, so a slow or busy machine makes little difference.
// With a mark in every cell, a click on a career, on a lane or on a button has under a second.
import assert from "node:assert/strict";
import { button, click, in_chromium } from "./chromium.mjs";

const cells = Array.from({ length: 960 }, (_, cell) => ({ row: cell % 15, step: Math.floor(cell / 15), length: 1 }));
const song = {
  title: "Largest",
  curve: { levels: Array(192).fill(50) },
  bars: 192,
  phrase_bars: 4,
  tempo: 120,
  home_key: { tonic: 0, scale: "major" },
  loops: Array.from({ length: 10 }, (_, slot) => ({ slot, name: `Hook ${slot}`, instrument: "lead", bars: 4, notes: cells })),
  rivals: [],
};

// Each of these makes one of the rules look at as much as it can.
const slots = song.loops.map((part) => part.slot);
const hardest = {
  "ten copies of the crowned hook": { ...song, reserved: 0 },
  "hooks that differ in one late note": {
    ...song,
    loops: song.loops.map((part) => ({ ...part, notes: cells.toSpliced(959 - part.slot, 1) })),
    reserved: 9,
  },
  "nine ticked hooks": { ...song, reserved: 0, ticked: slots.slice(1) },
  "ten rivals": { ...song, reserved: 0, rivals: slots.flatMap((one) => slots.slice(0, one).map((other) => [one, other])) },
};

const marked = (kind_of) =>
  Array.from({ length: 480 }, (_, cell) => ({ slot: cell % 10, block: Math.floor(cell / 10), kind: kind_of(cell) }));
const pins = marked(() => "pinned");
const fully_marked = {
  "every cell pinned": { ...song, marks: pins },
  "every cell pinned, with a crown": { ...hardest["hooks that differ in one late note"], marks: pins },
  "every cell pinned, on chords": {
    ...song,
    loops: song.loops.map((part) => ({ ...part, instrument: "pad", notes: cells.filter((cell) => cell.row < 7) })),
    marks: pins,
  },
  "most pins set aside": { ...hardest["ten rivals"], marks: pins },
  "pinned and kept out in turn": { ...song, marks: marked((cell) => (cell % 3 ? "pinned" : "kept_out")) },
};

await in_chromium(async ({ call, evaluate, until, open, drag, sessionId }) => {
  const seconds_used = async () =>
    (await call("Performance.getMetrics", {}, sessionId)).metrics.find((it) => it.name === "ThreadTime").value;

  // The median of the five careers.
  async function seconds_a_click(saved) {
    await open(saved);
    const times = [];
    for (let index = 0; index < 5; index++) {
      const career = `document.querySelectorAll(".careers button")[${index}]`;
      const before = await seconds_used();
      await evaluate(`${career}.click()`);
      await until(`${career}.ariaPressed === "true"`);
      times.push((await seconds_used()) - before);
    }

    return times.sort((one, other) => one - other)[2];
  }

  await call("Performance.enable", {}, sessionId);
  const usual = await seconds_a_click(song);
  assert.ok(usual < 2, `even when nothing waits, a click takes ${usual.toFixed(2)} s`);
  const too_slow = [];
  for (const [name, saved] of Object.entries(hardest)) {
    const seconds = await seconds_a_click(saved);
    console.log(`${name}: ${seconds.toFixed(2)} s, against ${usual.toFixed(2)} s`);
    if (seconds > 3 * usual) too_slow.push(name);
  }

  // A real click, until its frame has been drawn. The song is playing, since a career starts it.
  async function seconds_to_answer(element) {
    const saved = await evaluate("localStorage.song");
    const before = await seconds_used();
    await drag(element, [0.5]);
    await evaluate("window.is_drawn = false; requestAnimationFrame(() => setTimeout(() => (window.is_drawn = true)))");
    await until("window.is_drawn");
    const seconds = (await seconds_used()) - before;
    assert.notEqual(await evaluate("localStorage.song"), saved, `${element} changed nothing`);
    return seconds;
  }

  // The first of these is in the week that's playing, which has to start again.
  const mark_cells = [0, 20, 47].map((week) => `document.querySelector("#mark-4-${week}")`);
  const buttons = ["Keep this week", "Clear marks", "Undo"].map(button);
  for (const [name, saved] of Object.entries(fully_marked)) {
    const career = await seconds_a_click(saved);
    await evaluate(click("Keep out"));
    const times = [];
    for (const element of [...mark_cells, ...buttons]) times.push(await seconds_to_answer(element));
    console.log(`${name}: ${[career, ...times].map((it) => it.toFixed(2)).join(", ")} s`);

    // Any one click may meet the garbage collector on a busy machine, so the slowest is allowed two.
    times.sort((one, other) => other - one);
    if (career > 1 || times[1] > 1 || times[0] > 2) too_slow.push(name);
  }

  assert.deepEqual(too_slow, []);
});
