#!/usr/bin/env node
// Runs the built page's timer in Chromium. This covers device.stet, which the page tests replace.
import assert from "node:assert/strict";
import { readFile } from "node:fs/promises";
import { after, test } from "node:test";
import { start } from "./chromium.mjs";

const probe = await readFile(new URL("probe.js", import.meta.url), "utf8");
const browser = await start(process.env.SITE);
after(() => browser.stop());

// Opens the timer of "Twenty On, Ten Off", whose first steps end at 40, 45 and 55 seconds.
async function openTimer(t) {
  const tab = await browser.open("/?card=4", probe);
  t.after(() => tab.close());
  const timer = {
    suspend: () => tab.run("probe.suspend()"),
    watch: (seconds) => tab.run(`probe.watch(${seconds})`),
    async press(label) {
      assert.equal(await tab.run(`probe.press("${label}")`, true), "_", `${label} made a sound`);
    },
  };
  await timer.press("Start timer");
  return timer;
}

test("a running timer sounds its tones, and holds the screen on until it's paused", async (t) => {
  const timer = await openTimer(t);
  assert.deepEqual(await timer.watch(2), { heard: "__", held: "__" });
  await timer.press("Go");
  assert.deepEqual(await timer.watch(40), { heard: "_".repeat(36) + "...-", held: "#".repeat(40) });
  await timer.press("Pause");
  assert.equal((await timer.watch(10)).heard, "_".repeat(10));
  assert.deepEqual(await timer.watch(1), { heard: "_", held: "_" });
  await timer.press("Resume");
  assert.deepEqual(await timer.watch(2), { heard: "_.", held: "##" });
});

test("the tones come back after the browser suspends the sound", async (t) => {
  const timer = await openTimer(t);
  await timer.press("Go");
  assert.equal((await timer.watch(37)).heard, "_".repeat(36) + ".");
  await timer.suspend();
  assert.equal((await timer.watch(3)).heard, "..-");
});
