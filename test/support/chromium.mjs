// Drives the built page in Chromium, for what a page test can't do to a browser.
import { spawn } from "node:child_process";
import { once } from "node:events";
import { existsSync, mkdtempSync, readFileSync, rmSync } from "node:fs";
import { createServer } from "node:http";
import { tmpdir } from "node:os";
import { extname, join } from "node:path";
import { setTimeout as sleep } from "node:timers/promises";

const types = { ".html": "text/html", ".js": "text/javascript", ".css": "text/css", ".svg": "image/svg+xml" };

async function serveSite() {
  const server = createServer((request, response) => {
    const path = new URL(request.url, "http://localhost").pathname;
    const file = join(process.env.SITE, path === "/" ? "index.html" : path);
    if (!existsSync(file)) return response.writeHead(404).end();
    response.writeHead(200, { "content-type": types[extname(file)] }).end(readFileSync(file));
  });
  await once(server.listen(0, "127.0.0.1"), "listening");
  return server;
}

// Gives a function that sends a DevTools command to a new tab, and waits for its answer.
async function connect(browser) {
  const waiting = new Map();
  let unread = "", sessionId;
  browser.stdio[4].setEncoding("utf8").on("data", chunk => {
    const messages = (unread + chunk).split("\0");
    unread = messages.pop();
    for (const message of messages.map(text => JSON.parse(text))) {
      if (message.method === "Page.javascriptDialogOpening") send("Page.handleJavaScriptDialog", { accept: true });
      waiting.get(message.id)?.(message.result);
    }
  });
  const send = (method, params = {}) => new Promise(resolve => {
    const id = waiting.size + 1;
    waiting.set(id, resolve);
    browser.stdio[3].write(JSON.stringify({ id, method, params, sessionId }) + "\0");
  });
  const { targetId } = await send("Target.createTarget", { url: "about:blank" });
  ({ sessionId } = await send("Target.attachToTarget", { targetId, flatten: true }));
  await send("Page.enable");
  return send;
}

function tabAt(origin, send) {
  const run = async expression =>
    (await send("Runtime.evaluate", { expression, returnByValue: true, awaitPromise: true }))?.result.value;

  // Waits for an expression to be truthy, and gives its value.
  async function until(expression) {
    for (let tries = 0; tries < 600; tries++) {
      const value = await run(expression);
      if (value) return value;
      await sleep(50);
    }
    throw new Error(`never true: ${expression}\n${await run("document.body.innerText")}`);
  }

  return {
    send,
    run,
    until,
    text: () => until(`document.querySelector("main")?.innerText`),

    // `script` runs before the page's own, on this visit alone.
    async visit(address, script = "") {
      const { identifier } = await send("Page.addScriptToEvaluateOnNewDocument", { source: script });
      await run("window.isOld = true");
      await send("Page.navigate", { url: origin + address });
      await until(`!window.isOld && !!document.querySelector("main")`);
      await send("Page.removeScriptToEvaluateOnNewDocument", { identifier });
    },

    // Clicks the control with this label, and doesn't wait for the page to be drawn.
    async click(label) {
      const middle = await until(`(() => {
        const control = [...document.querySelectorAll("a, button, input, textarea")]
          .find(it => !it.disabled && (it.ariaLabel ?? it.innerText).trim() === ${JSON.stringify(label)});
        control?.scrollIntoView({ block: "center", behavior: "instant" });
        const box = control?.getBoundingClientRect();
        return box && { x: box.x + box.width / 2, y: box.y + box.height / 2 };
      })()`);
      for (const type of ["mousePressed", "mouseReleased"]) {
        await send("Input.dispatchMouseEvent", { type, ...middle, button: "left", clickCount: 1 });
      }
    },

    // The page has the browser ask before it's closed, until all that it has is on disk.
    saved: () => until(`dispatchEvent(new Event("beforeunload", { cancelable: true }))`),
  };
}

export async function withTab(steps) {
  const server = await serveSite();
  const profile = mkdtempSync(join(tmpdir(), "glove-"));
  const flags = ["--headless", "--remote-debugging-pipe", "--window-size=1280,900", `--user-data-dir=${profile}`];

  // Chromium has no sandbox for root.
  if (process.getuid() === 0) flags.push("--no-sandbox");
  const browser = spawn(process.env.CHROME_PATH ?? "chromium", flags, {
    stdio: ["ignore", "ignore", "ignore", "pipe", "pipe"],
    timeout: 300_000,
  });
  const exit = once(browser, "exit").then(() => server.close());
  try {
    await steps(tabAt(`http://127.0.0.1:${server.address().port}`, await connect(browser)));
  } finally {
    browser.stdio[3].write(JSON.stringify({ id: 0, method: "Browser.close" }) + "\0");
    await exit;
    rmSync(profile, { recursive: true, force: true, maxRetries: 10 });
  }
}
