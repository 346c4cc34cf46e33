// Opens the built site in Chromium, for the scripts in test/. They do what a page test can't: slow
// the processor, crash the graphics, force the colors, or see the mouse's shape.
import { spawn } from "node:child_process";
import { once } from "node:events";
import { mkdtempSync, readFileSync } from "node:fs";
import { rm } from "node:fs/promises";
import { createServer } from "node:http";
import { tmpdir } from "node:os";
import { extname, join } from "node:path";
import { setTimeout as sleep } from "node:timers/promises";

const types = { ".html": "text/html", ".js": "text/javascript", ".svg": "image/svg+xml" };

function serve(request, response) {
  const path = request.url == "/" ? "/index.html" : request.url;
  try {
    const body = readFileSync(join(process.env.SITE, path));
    response.writeHead(200, { "content-type": types[extname(path)] }).end(body);
  } catch {
    response.writeHead(404).end();
  }
}

// Gives a function that sends Chromium a command of its DevTools protocol, and waits for the reply.
function connect(chromium) {
  const waiting = new Map();
  let count = 0, unread = "";
  chromium.stdio[4].setEncoding("utf8").on("data", text => {
    const messages = (unread + text).split("\0");
    unread = messages.pop();
    for (const { id, result, error } of messages.map(message => JSON.parse(message))) {
      if (error) waiting.get(id).reject(new Error(error.message));
      else waiting.get(id)?.resolve(result);
    }
  });

  return (method, params, sessionId) => new Promise((resolve, reject) => {
    waiting.set(++count, { resolve, reject });
    chromium.stdio[3].write(JSON.stringify({ id: count, method, params, sessionId }) + "\0");
  });
}

// Runs `steps` on a tab, in a Chromium that has these flags.
export async function withTab(flags, steps) {
  const server = createServer(serve).listen(0, "127.0.0.1");
  await once(server, "listening");
  const profile = mkdtempSync(join(tmpdir(), "lava-"));
  const sandbox = process.env.STET_NO_BROWSER_SANDBOX ? ["--no-sandbox"] : [];
  const chromium = spawn(
    process.env.CHROME_PATH ?? "chromium",
    ["--headless", "--remote-debugging-pipe", `--user-data-dir=${profile}`, ...sandbox, ...flags],
    { stdio: ["ignore", "ignore", "ignore", "pipe", "pipe"], timeout: 300_000 },
  );
  const exit = once(chromium, "exit");
  const send = connect(chromium);
  try {
    const work = async () => {
      const { targetId } = await send("Target.createTarget", { url: "about:blank" });
      const { sessionId } = await send("Target.attachToTarget", { targetId, flatten: true });
      const address = `http://127.0.0.1:${server.address().port}`;
      await steps(new Tab((method, params) => send(method, params, sessionId), address));
    };
    await Promise.race([work(), exit.then(() => Promise.reject(new Error("Chromium stopped")))]);
  } finally {
    chromium.kill();
    server.close();
    await exit;

    // Chromium's helpers can go on writing here for a moment.
    await rm(profile, { recursive: true, force: true, maxRetries: 10 });
  }
}

class Tab {
  constructor(send, address) {
    this.send = send;
    this.address = address;
  }

  // Calls a function in the page.
  async run(code, ...values) {
    const expression = `(${code})(...${JSON.stringify(values)})`;
    const { result, exceptionDetails } =
      await this.send("Runtime.evaluate", { expression, awaitPromise: true, returnByValue: true });
    if (exceptionDetails) throw new Error(result.description);
    return result.value;
  }

  // Waits until the page has painted what it has heard.
  settle() {
    return this.run(() => new Promise(done => requestAnimationFrame(() => requestAnimationFrame(done))));
  }

  resize(width, height, deviceScaleFactor = 1) {
    return this.send("Emulation.setDeviceMetricsOverride", { width, height, deviceScaleFactor, mobile: false });
  }

  // Sets the media features, as in { "forced-colors": "active" }, and resets the others.
  setMedia(media) {
    const features = Object.entries(media).map(([name, value]) => ({ name, value }));
    return this.send("Emulation.setEmulatedMedia", { features });
  }

  // Opens a new game on island 1.
  async begin() {
    await this.send("Storage.clearDataForOrigin", { origin: this.address, storageTypes: "local_storage" });
    await this.send("Page.navigate", { url: this.address });
    while (!await this.run(() => document.querySelector("#island") != null)) await sleep(20);
    await this.settle();
  }

  words(selector) {
    return this.run(
      selector => [...document.querySelectorAll(selector)].map(it => it.textContent).join(" | "),
      selector,
    );
  }

  save() { return this.run(() => localStorage.getItem("journal")); }
}
