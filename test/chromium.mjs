// Serves the built site, and opens it in Chromium, which it drives by the DevTools protocol.
import { spawn, spawnSync } from "node:child_process";
import { once } from "node:events";
import { mkdtemp, readFile, rm } from "node:fs/promises";
import { createServer } from "node:http";
import { tmpdir } from "node:os";
import { extname, join } from "node:path";

const types = { ".html": "text/html", ".js": "text/javascript", ".css": "text/css" };
const helpers = await readFile(new URL("page_helpers.js", import.meta.url), "utf8");

async function serve(folder) {
  const server = createServer(async (request, response) => {
    const { pathname } = new URL(request.url, "http://site");
    const file = join(folder, pathname === "/" ? "index.html" : pathname);
    const body = await readFile(file).catch(() => null);
    response.writeHead(body ? 200 : 404, { "content-type": types[extname(file)] ?? "" }).end(body);
  });
  await once(server.listen(0, "127.0.0.1"), "listening");
  return server;
}

function launch(profile, minutes) {
  const names = ["chrome-headless-shell", "chromium", "chromium-browser", "google-chrome"];
  const program = process.env.CHROME || process.env.CHROME_PATH
    || names.find((name) => !spawnSync(name, ["--version"]).error);
  if (!program) throw new Error("Put Chromium on PATH, or name it in CHROME_PATH.");

  const flags = ["--headless", "--mute-audio", "--disable-background-networking"];

  // This is the setting that the page tests go by too.
  if (process.env.STET_NO_BROWSER_SANDBOX === "1") flags.push("--no-sandbox");
  return spawn(program, [...flags, "--remote-debugging-pipe", `--user-data-dir=${profile}`], {
    stdio: ["ignore", "ignore", "ignore", "pipe", "pipe"],
    timeout: minutes * 60_000,
  });
}

// Returns a function that sends one command, and waits for its answer.
function connect(chromium) {
  const waiting = [];
  let unread = "";
  chromium.stdio[4].setEncoding("utf8").on("data", (text) => {
    const messages = (unread + text).split("\0");
    unread = messages.pop();
    for (const { id, result, error } of messages.map((message) => JSON.parse(message))) {
      if (error) waiting[id]?.reject(new Error(error.message));
      else waiting[id]?.resolve(result);
    }
  });
  chromium.on("exit", () => waiting.forEach((call) => call.reject(new Error("Chromium ended."))));

  return (method, params = {}, sessionId) => new Promise((resolve, reject) => {
    const id = waiting.push({ resolve, reject }) - 1;
    chromium.stdio[3].write(JSON.stringify({ id, method, params, sessionId }) + "\0", (error) => {
      if (error) reject(error);
    });
  });
}

// The page runs page_helpers.js and then `script`, before any code of its own.
async function openTab(send, url, script) {
  const { targetId } = await send("Target.createTarget", { url: "about:blank" });
  const { sessionId } = await send("Target.attachToTarget", { targetId, flatten: true });
  await send("Page.enable", {}, sessionId);
  await send("Page.addScriptToEvaluateOnNewDocument", { source: helpers + script }, sessionId);
  await send("Page.navigate", { url }, sessionId);

  async function run(expression, userGesture = false) {
    const params = { expression, userGesture, awaitPromise: true, returnByValue: true };
    const { result, exceptionDetails } = await send("Runtime.evaluate", params, sessionId);
    if (exceptionDetails) throw new Error(result.description);
    return result.value;
  }

  return {
    run,
    send: (method, params) => send(method, params, sessionId),
    close: () => send("Target.closeTarget", { targetId }),
  };
}

export async function start(site, { minutes = 5 } = {}) {
  const profile = await mkdtemp(join(tmpdir(), "rounds-"));
  const chromium = launch(profile, minutes);
  const ended = once(chromium, "exit");
  const send = connect(chromium);
  const server = await serve(site);
  return {
    open: (path, script) => openTab(send, `http://127.0.0.1:${server.address().port}${path}`, script),
    async stop() {
      server.close();
      chromium.kill();
      await ended;
      await rm(profile, { recursive: true, force: true, maxRetries: 10 });
    },
  };
}
