#!/usr/bin/env node
// Cuts the connection before the built page has loaded its sound, and then restores it.
import assert from "node:assert/strict";
import { readFileSync } from "node:fs";
import { eavesdrop, in_chromium } from "./chromium.mjs";

const song = { ...JSON.parse(readFileSync("site/src/golden/opening.json")), title: "Mine" };
const warning = `(document.querySelector(".deck [role=alert]")?.textContent ?? "")`;
const play = `document.querySelector(".record").click()`;

await in_chromium(async ({ evaluate, until, open, network }) => {
  async function lose_and_regain(is_cut, start) {
    await open(song);
    await evaluate(`(${eavesdrop})()`);
    network.is_cut = is_cut;
    await evaluate(start);
    await until(`${warning} !== ""`);
    assert.match(await evaluate(warning), /^The sound couldn't be loaded\./);

    // The clock doesn't run on in silence.
    assert.equal(await evaluate(`document.querySelector(".record").ariaLabel`), "Play");
    assert.equal(await evaluate(`document.querySelector("#needle")`), null);

    network.is_cut = () => false;
    await evaluate(play);
    await until(`window.is_sounding?.() && ${warning} === ""`);
  }

  await lose_and_regain(() => true, play);
});
