#!/usr/bin/env node
// Runs the built page's timer for ten real minutes, in tabs that Chromium really hides and freezes.
//
//     stet build && SITE=site/tmp/site slow/hidden_tab.mjs
import assert from "node:assert/strict";
import { after, describe, test } from "node:test";
import { setTimeout as sleep } from "node:timers/promises";
import { start } from "../test/chromium.mjs";

const browser = await start(process.env.SITE, { minutes: 15 });
after(() => browser.stop());

// Ten rounds on the minute, each of 15 seconds' work, which take 9:15.
const snatch = { id: 2, name: "Snatch", kind: { exercise: { amount: { reps: 5 } } } };
const rounds = {
  id: 1, name: "Every minute", kind: "circuit", children: [snatch],
  rounds: 10, interval: 60, switches_sides: true,
};
const root = { id: 0, name: "Snatches", kind: "circuit", children: [rounds], pace: 30 };

const everyBeep = [60, 120, 180, 240, 300, 360, 420, 480, 540, 555].flatMap((end) =>
  [`${end - 3}.`, `${end - 2}.`, `${end - 1}.`, end === 555 ? "555!" : `${end}-`]);

// A tone's start is worked out from when it ends, so one that the audio holds up counts as late.
const script = `
  localStorage.catalog = ${JSON.stringify(JSON.stringify({ cards: [{ id: 1, root }], next_id: 2 }))};
  window.tones = [];
  const start = OscillatorNode.prototype.start;
  OscillatorNode.prototype.start = function (when) {
    start.call(this, when);
    const [mark, ms] = { 660: [".", 150], 990: ["-", 600], 1320: ["!", 1200] }[this.frequency.value];
    const asked = Date.now();
    this.onended = () => tones.push({ mark, at: Math.max(asked, Date.now() - ms) });
  };`;

// Presses Go, and puts another tab in front.
async function startTimer() {
  const tab = await browser.open("/?card=1", script);
  const press = (label) => tab.run(`helpers.press("${label}")`, true);
  await press("Start timer");
  const began = await press("Go");
  await browser.open("/", "");
  const reach = (second) => sleep(began + 1000 * second - Date.now());
  return {
    press,
    reach,
    shows: (selector) => tab.run(`document.querySelector("${selector}").textContent`),

    async freeze(from, to) {
      await reach(from);
      await tab.send("Page.setWebLifecycleState", { state: "frozen" });
      await reach(to);
      await tab.send("Page.setWebLifecycleState", { state: "active" });
      await sleep(400);
    },

    // Each beep as the second in which it started and its mark, such as "57." or "60-".
    async heard(pausedMs = 0) {
      assert.ok(await tab.run("document.hidden"));
      const tones = await tab.run("tones");
      return tones.map(({ mark, at }) => `${Math.floor((at - began - pausedMs) / 1000)}${mark}`);
    },
  };
}

describe("a hidden tab", { concurrency: true }, () => {
  test("gives every beep in its own second", async () => {
    const timer = await startTimer();
    await timer.reach(560);
    assert.deepEqual(await timer.heard(), everyBeep);
  });

  test("drops the beeps that fell due while it was frozen, and keeps its place", async () => {
    const timer = await startTimer();
    await timer.freeze(50, 85);
    assert.equal(await timer.shows(".round"), "Round 2 of 10");
    assert.equal(await timer.shows(".left strong"), "0:35");
    await timer.freeze(545, 570);
    assert.equal(await timer.shows(".cue h3"), "Done!");
    await timer.reach(573);
    assert.deepEqual(await timer.heard(), everyBeep.slice(4, -4));
  });

  test("is silent while it's paused, and on time afterward", async () => {
    const timer = await startTimer();
    await timer.reach(30);
    const paused = await timer.press("Pause");
    await timer.reach(150);
    const resumed = await timer.press("Resume");
    await timer.reach(185);
    assert.deepEqual(await timer.heard(resumed - paused), everyBeep.slice(0, 4));
  });
});
