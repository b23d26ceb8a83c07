// This runs in the page, ahead of the page's own code. It holds the clock, listens to the samples
// that reach the real audio output, and keeps track of the real wake locks.
window.probe = (() => {
  // The page's time moves only when a test moves it, however slow the machine is.
  const began = Date.now();
  const timers = new Map();
  let now = 0, lastTimer = 0;
  Date.now = () => began + now;
  performance.now = () => now;
  window.clearTimeout = (id) => timers.delete(id);
  window.setTimeout = (call, ms = 0, ...args) => {
    timers.set(++lastTimer, { due: now + ms, call: () => call(...args) });
    return lastTimer;
  };

  // It also waits for the browser's answers, so that they come within the same second.
  const answers = [];
  function awaited(answer) {
    answers.push(answer);
    return answer;
  }

  async function settle() {
    do {
      await Promise.allSettled(answers.splice(0));
      await scheduler.postTask(() => {});
    } while (answers.length > 0);
  }

  // Chromium wakes the timers of a tab that has been hidden for a while only once a minute.
  let isHidden = false;
  const wakingTime = (timer) => isHidden ? Math.ceil(timer.due / 60_000) * 60_000 : timer.due;

  async function advance(ms) {
    const end = now + ms;
    for (;;) {
      const [id, timer] = [...timers].sort((a, b) => a[1].due - b[1].due)[0] ?? [];
      if (!timer || wakingTime(timer) > end) break;
      timers.delete(id);
      now = Math.max(now, wakingTime(timer));
      timer.call();
      await settle();
    }
    now = end;

    // The audio's clock can't be held, so it gets as long as it needs to wake the page.
    if (isHidden && audio?.state === "running") await lastSilence;
    await settle();
  }

  const locks = [];
  const request = WakeLock.prototype.request;
  WakeLock.prototype.request = function (type) {
    locks.push(request.call(this, type));
    return awaited(locks.at(-1));
  };

  const release = WakeLockSentinel.prototype.release;
  WakeLockSentinel.prototype.release = function () { return awaited(release.call(this)); };

  // At this rate, an analyser remembers four seconds.
  const sampleRate = 8000;
  let audio = null, cutsNextTone = false;

  // A stricter browser is acted out. Outside a press, its resume "waits" for one, or "fails".
  let policy = "allows", isPressing = false;
  const mayStart = () => policy === "allows" || isPressing;

  window.AudioContext = class extends AudioContext {
    output = new GainNode(this);
    isQuiet = true;
    isBlocked = !mayStart();
    waiting = [];

    constructor() {
      super({ sampleRate });
      audio = this;
      this.output.connect(super.destination);
      this.forget();
      if (this.isBlocked) awaited(this.suspend());
    }

    get state() { return this.isBlocked ? "suspended" : super.state; }

    get destination() { return this.output; }

    resume() {
      if (mayStart()) {
        this.isBlocked = false;
        return awaited(super.resume().then(() => this.waiting.splice(0).forEach((go) => go())));
      }
      if (policy === "fails") return Promise.reject(new DOMException("", "InvalidStateError"));
      return new Promise((resolve) => this.waiting.push(resolve));
    }

    forget() { this.ear = this.output.connect(new AnalyserNode(this, { fftSize: 32768 })); }

    samples() {
      const samples = new Float32Array(this.ear.fftSize);
      this.ear.getFloatTimeDomainData(samples);
      return samples;
    }
  };

  const tones = [];
  const start = AudioScheduledSourceNode.prototype.start;

  let lastSilence = null;
  ConstantSourceNode.prototype.start = function (when) {
    start.call(this, when);
    lastSilence = new Promise((resolve) => {
      this.addEventListener("ended", resolve);
      this.context.addEventListener("statechange", resolve, { once: true });
    });
  };

  OscillatorNode.prototype.start = function (when) {
    start.call(this, when);
    tones.push({ ms: now, hertz: this.frequency.value });
    audio.isQuiet = false;
    if (cutsNextTone) awaited(audio.suspend().then(() => audio.forget()));
    cutsNextTone = false;
  };

  // Waits for any sound to end, and tells it by its pitch: "." for a countdown beep, "-" for the
  // next step's, "?" for anything else, and "_" for silence.
  async function hear() {
    if (audio?.state !== "running" || audio.isQuiet) return "_";
    const from = audio.currentTime;
    await helpers.until("silence", () =>
      audio.currentTime > from + 0.2 && audio.samples().slice(-400).every((sample) => !sample));
    const sound = audio.samples().filter((sample) => sample);
    audio.forget();
    audio.isQuiet = true;
    if (sound.length === 0) return "_";
    const waves = sound.filter((sample, at) => sample > 0 && sound[at - 1] < 0).length;
    const isNear = (hertz) => Math.abs(waves * sampleRate / sound.length - hertz) < 60;
    return isNear(660) ? "." : isNear(990) ? "-" : "?";
  }

  return {
    advance,
    tones,
    suspend: () => audio.suspend(),
    close: () => audio.close(),
    cutNextTone() { cutsNextTone = true; },
    setPolicy(name) { policy = name; },
    setHidden(value) { isHidden = value; },

    // The page does nothing for this long. Returns what's heard as it comes back.
    async freeze(ms) {
      document.dispatchEvent(new Event("freeze"));
      await settle();
      audio.forget();
      now += ms;
      await advance(0);
      return hear();
    },

    // The browser starts the sound again by itself. Returns what's heard then.
    async relent() {
      policy = "allows";
      await audio.resume();
      await settle();
      return hear();
    },

    async press(label) {
      await helpers.press(label, (button) => {
        isPressing = true;
        button.click();
        isPressing = false;
      });
      await settle();
      return hear();
    },

    // For each of the next seconds, what's heard, and "#" if the screen is held on or else "_".
    async watch(seconds) {
      let heard = "", held = "";
      for (let second = 0; second < seconds; second++) {
        await advance(1000);
        heard += await hear();
        held += (await Promise.all(locks)).some((lock) => !lock.released) ? "#" : "_";
      }
      return { heard, held };
    },
  };
})();
