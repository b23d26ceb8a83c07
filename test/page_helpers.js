// chromium.mjs runs this in every page that it opens, ahead of the script's own code.
window.helpers = (() => {
  // A script may go on to hold the page's clock.
  const realTimeout = setTimeout;

  async function until(what, find) {
    for (let tries = 0; tries < 3000; tries++) {
      const found = find();
      if (found) return found;
      await new Promise((resolve) => realTimeout(resolve, 10));
    }
    throw new Error(`Gave up waiting for ${what}.`);
  }

  const labelOf = (button) => button.ariaLabel ?? button.textContent.trim();

  return {
    until,

    // Waits for the button with this label and presses it. Returns the time of the press.
    async press(label, click = (button) => button.click()) {
      const button = await until(label, () =>
        [...document.querySelectorAll("button")].find((it) => labelOf(it) === label));
      const at = Date.now();
      click(button);
      return at;
    },
  };
})();
