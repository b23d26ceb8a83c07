#!/usr/bin/env node
// Runs the built page's timer in Chromium. This covers the sound and the wake lock, which the page
// tests can't observe.
import assert from "node:assert/strict";
import { readFile } from "node:fs/promises";
import { after, test } from "node:test";
import { start } from "./chromium.mjs";

const probe = await readFile(new URL("probe.js", import.meta.url), "utf8");
const browser = await start(process.env.SITE);
after(() => browser.stop());

// Opens the timer of "Twenty On, Ten Off", whose first steps end at 40, 45 and 55 seconds.
async function openTimer(t) {
  const tab = await browser.open("/?card=4", probe);
  t.after(() => tab.close());
  const timer = {
    suspend: () => tab.run("probe.suspend()"),
    closeSound: () => tab.run("probe.close()"),
    cutNextTone: () => tab.run("probe.cutNextTone()"),
    setPolicy: (name) => tab.run(`probe.setPolicy("${name}")`),
    relent: () => tab.run("probe.relent()"),
    setHidden: (isHidden) => tab.run(`probe.setHidden(${isHidden})`),
    freeze: (ms) => tab.run(`probe.freeze(${ms})`),
    advance: (ms) => tab.run(`probe.advance(${ms})`),
    tones: () => tab.run("probe.tones"),
    watch: (seconds) => tab.run(`probe.watch(${seconds})`),
    async press(label) {
      assert.equal(await tab.run(`probe.press("${label}")`, true), "_", `${label} made a sound`);
    },
  };
  await timer.press("Start timer");
  return timer;
}

test("a running timer sounds its tones, and holds the screen on until it's paused", async (t) => {
  const timer = await openTimer(t);
  assert.deepEqual(await timer.watch(2), { heard: "__", held: "__" });
  await timer.press("Go");
  assert.deepEqual(await timer.watch(40), { heard: "_".repeat(36) + "...-", held: "#".repeat(40) });
  await timer.press("Pause");
  assert.equal((await timer.watch(10)).heard, "_".repeat(10));
  assert.deepEqual(await timer.watch(1), { heard: "_", held: "_" });
  await timer.press("Resume");
  assert.deepEqual(await timer.watch(2), { heard: "_.", held: "##" });
});

test("the tones come back after the browser suspends the sound", async (t) => {
  const timer = await openTimer(t);
  await timer.press("Go");
  assert.equal((await timer.watch(37)).heard, "_".repeat(36) + ".");
  await timer.suspend();
  assert.equal((await timer.watch(3)).heard, "..-");
});

// Each of these passes the long tone at 45 seconds, and leaves the page without sound.
const mishaps = {
  "suspended between tones": (timer) => timer.watch(1).then(timer.suspend),
  "suspended in mid-tone": (timer) => timer.cutNextTone().then(() => timer.watch(1)),
  "closed": (timer) => timer.watch(1).then(timer.closeSound),
};

for (const [name, mishap] of Object.entries(mishaps)) {
  async function loseSound(t, policy) {
    const timer = await openTimer(t);
    await timer.press("Go");
    await timer.press("Next step");
    await timer.watch(4);
    await timer.setPolicy(policy);
    await mishap(timer);
    return timer;
  }

  test(`sound that's ${name} is back for the next beep`, async (t) => {
    const timer = await loseSound(t, "allows");
    assert.equal((await timer.watch(7)).heard, "______.");
  });

  for (const policy of ["waits", "fails"]) {
    test(`sound that's ${name} is back after a silent Resume, if asking ${policy}`, async (t) => {
      const timer = await loseSound(t, policy);
      assert.deepEqual(await timer.watch(8), { heard: "________", held: "########" });
      await timer.press("Pause");
      await timer.press("Resume");
      assert.equal((await timer.watch(2)).heard, ".-");
    });
  }
}

test("where sound needs a press, each Go starts it, and missed beeps stay missed", async (t) => {
  const timer = await openTimer(t);
  await timer.setPolicy("waits");
  for (let run = 0; run < 2; run++) {
    await timer.press("Go");
    assert.equal((await timer.watch(37)).heard, "_".repeat(36) + ".");
    await timer.suspend();
    assert.equal((await timer.watch(3)).heard, "___");
    await timer.press("Close the timer");
    await timer.press("Start timer");
  }
});

test("a missed beep isn't played late when the browser lets the sound start again", async (t) => {
  const timer = await openTimer(t);
  await timer.press("Go");
  await timer.watch(39);
  await timer.setPolicy("waits");
  await timer.suspend();
  assert.equal((await timer.watch(8)).heard, "________");
  assert.equal(await timer.relent(), "_");
  assert.equal((await timer.watch(5)).heard, "____.");
});

test("a hidden tab gives the beeps that one in front does", async (t) => {
  const timer = await openTimer(t);
  await timer.press("Go");
  await timer.watch(35);
  await timer.setHidden(true);
  assert.equal((await timer.watch(27)).heard, "_...-_...-______...-_______");
});

test("a page that was frozen doesn't make up for the beep that it missed", async (t) => {
  const timer = await openTimer(t);
  await timer.press("Go");
  await timer.watch(30);
  assert.equal(await timer.freeze(18_000), "_");
  assert.equal((await timer.watch(7)).heard, "___...-");
});

test("a page that was frozen past the finish comes back in silence", async (t) => {
  const timer = await openTimer(t);
  await timer.press("Go");
  await timer.freeze(958_000);
  assert.equal((await timer.watch(1)).heard, ".");
  assert.equal(await timer.freeze(20_000), "_");
});

test("a tone that's cut short never goes on later", async (t) => {
  const timer = await openTimer(t);
  await timer.press("Go");
  await timer.watch(39);
  await timer.advance(1000);
  assert.equal(await timer.freeze(2000), "_", "after the page was frozen");

  await timer.watch(2);
  await timer.setPolicy("waits");
  await timer.cutNextTone();
  await timer.watch(3);
  assert.equal(await timer.relent(), "_", "after the sound was suspended");
});

test("however the page and its sound are held up, each tone starts in its own second", async (t) => {
  const stepEnds = [40, 45, 55, 75, 115, 120, 130, 150];
  const hertzAt = (second) =>
    stepEnds.includes(second) ? 990 : stepEnds.some((end) => second < end && end <= second + 3) && 660;

  let seed = 1;
  const drawBelow = (limit) => (seed = seed * 48271 % 2147483647) % limit;

  const timer = await openTimer(t);
  await timer.press("Go");
  for (let ms = 0; ms < 150_000;) {
    const [running, frozen, soundless] = [drawBelow(1000), drawBelow(2000), drawBelow(1000)];
    await timer.setHidden(drawBelow(2) === 0);
    await timer.advance(running);
    await timer.setPolicy("waits");
    await timer.suspend();
    await timer.freeze(frozen);
    await timer.advance(soundless);
    await timer.relent();
    ms += running + frozen + soundless;
  }

  const tones = await timer.tones();
  assert.deepEqual(tones.filter(({ ms, hertz }) => hertzAt(Math.floor(ms / 1000)) !== hertz), []);
  assert.ok(tones.length >= 8, `only ${tones.length} tones were played`);
});
