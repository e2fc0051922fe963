#!/usr/bin/env node
// Does what a page test's mouse can't: drags with its other buttons, and a long run of clicks.
import assert from "node:assert/strict";
import { setTimeout as sleep } from "node:timers/promises";
import { button, in_chromium, opening_song, shows } from "./chromium.mjs";

// Everything that a drag could change.
const state = `JSON.stringify([
  localStorage.song,
  ${shows("Pause")},
  ${button("Undo")}.disabled,
  document.querySelector(".wish").getAttribute("points"),
  document.querySelectorAll(".pinned, .note").length,
])`;

await in_chromium(async ({ evaluate, open, drag }) => {
  for (const surface of ["#curve", ".strip:has(#mark-4-0)", "#grid"]) {
    await open(opening_song);
    const element = `document.querySelector("${surface}")`;
    const before = await evaluate(state);
    assert.ok(await evaluate(`${shows("Play")} && ${button("Undo")}.disabled`));
    for (const held of ["right", "middle"]) {
      await drag(element, [0.2, 0.4, 0.6], { held });
      assert.equal(await evaluate(state), before, `the ${held} button, on ${surface}`);
    }

    // The drags were in the right place, since the main button does make a change there.
    await drag(element, [0.2, 0.4, 0.6]);
    assert.equal(await evaluate(`${button("Undo")}.disabled`), false, surface);
  }

  // However long a run of clicks on Remove is, it takes one of the eight loops. A new one takes another.
  await open(opening_song);
  for (const [clickCount, loops_left] of [[1, 7], [2, 7], [3, 7], [4, 7], [1, 6]]) {
    await drag(button("Remove"), [0.5], { clickCount });
    await sleep(400);
    assert.equal(await evaluate("JSON.parse(localStorage.song).loops.length"), loops_left);
  }
});
