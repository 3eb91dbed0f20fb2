// Opens the built page in Chromium, for the scripts in test/.
import assert from "node:assert/strict";
import { spawn } from "node:child_process";
import { once } from "node:events";
import { mkdtemp, readFile, rm } from "node:fs/promises";
import { createServer } from "node:http";
import { tmpdir } from "node:os";
import { extname, join } from "node:path";

const types = { ".html": "text/html", ".js": "text/javascript", ".css": "text/css" };

async function serve(folder) {
  const server = createServer(async (request, response) => {
    const { pathname } = new URL(request.url, "http://localhost");
    const file = join(folder, pathname === "/" ? "index.html" : pathname);
    const body = await readFile(file).catch(() => null);
    response.writeHead(body ? 200 : 404, { "content-type": types[extname(file)] ?? "text/plain" });
    response.end(body);
  });

  await once(server.listen(0, "127.0.0.1"), "listening");
  return server;
}

// Chromium's DevTools protocol is JSON messages on a pair of pipes, each ended by a zero byte.
function startChromium(profile) {
  const flags = ["--headless", "--remote-debugging-pipe", `--user-data-dir=${profile}`];
  if (process.env.STET_NO_BROWSER_SANDBOX === "1") flags.push("--no-sandbox");
  const child = spawn(process.env.CHROME_PATH ?? "chromium", flags, {
    stdio: ["ignore", "ignore", "ignore", "pipe", "pipe"],
    timeout: 120_000,
  });

  const waiting = new Map();
  let unread = "";
  child.stdio[4].setEncoding("utf8").on("data", (text) => {
    const messages = (unread + text).split("\0");
    unread = messages.pop();
    for (const reply of messages.map((it) => JSON.parse(it))) waiting.get(reply.id)?.(reply);
  });

  const ended = once(child, "exit").then(() => ({ error: { message: "Chromium ended" } }));
  async function send(method, params = {}, sessionId) {
    const id = waiting.size + 1;
    const answered = new Promise((resolve) => waiting.set(id, resolve));
    child.stdio[3].write(JSON.stringify({ id, method, params, sessionId }) + "\0");
    const { result, error } = await Promise.race([answered, ended]);
    if (error) throw new Error(`${method}: ${error.message}`);
    return result;
  }

  return { send, stop: () => send("Browser.close").catch(() => {}).then(() => ended) };
}

async function openTab(chromium, url) {
  const { targetId } = await chromium.send("Target.createTarget", { url: "about:blank" });
  const { sessionId } = await chromium.send("Target.attachToTarget", { targetId, flatten: true });
  const send = (method, params) => chromium.send(method, params, sessionId);
  await send("Page.navigate", { url });

  // Waits until there's a button with just this text, and then does something with it.
  async function withButton(text, action) {
    const expression = `[...document.querySelectorAll("button, [role=tab]")]
      .filter((it) => it.textContent.trim() === ${JSON.stringify(text)}).map(${action}).length`;
    for (let tries = 0; tries < 300; tries++) {
      if ((await send("Runtime.evaluate", { expression })).result.value > 0) return;
      await new Promise((resolve) => setTimeout(resolve, 100));
    }

    assert.fail(`no button says "${text}"`);
  }

  async function evaluate(expression) {
    const { result, exceptionDetails } = await send("Runtime.evaluate", {
      expression,
      awaitPromise: true,
      returnByValue: true,
    });
    assert.equal(exceptionDetails, undefined, result.description);
    return result.value;
  }

  // Waits for the page to answer what's been done, and to draw.
  const settle = () =>
    evaluate("new Promise((done) => requestAnimationFrame(() => setTimeout(done, 50)))");

  return {
    send,
    evaluate,
    settle,
    see: (text) => withButton(text, "(it) => it"),
    click: (text) => withButton(text, "(it) => it.click()"),
    async reload() {
      await evaluate("document.body.replaceChildren()");
      await send("Page.reload");
      await this.see("Print");
    },
    // The page can redraw while the button is down, as it can for a person.
    async clickWithMouse(selector) {
      const place = await evaluate(`(it => {
        it.scrollIntoView({ block: "nearest" });
        const { x, y, width } = it.getBoundingClientRect();
        return { x: x + width / 2, y: y + 3 };
      })(document.querySelector(${JSON.stringify(selector)}))`);
      for (const type of ["mousePressed", "mouseReleased"]) {
        await send("Input.dispatchMouseEvent", { type, ...place, button: "left", clickCount: 1 });
        await settle();
      }
    },
    async pagesOn([width, height]) {
      const inches = { paperWidth: width / 25.4, paperHeight: height / 25.4 };
      const { data } = await send("Page.printToPDF", inches);
      return Buffer.from(data, "base64").toString("latin1").match(/\/Type \/Page\b/g).length;
    },
  };
}

// Runs `use` with a tab that has the page open, and then stops the browser and the server.
export async function withPage(use) {
  const server = await serve(process.env.SITE);
  const profile = await mkdtemp(join(tmpdir(), "parasol-"));
  const chromium = startChromium(profile);
  try {
    const tab = await openTab(chromium, `http://127.0.0.1:${server.address().port}/`);
    await tab.see("Print");
    await use(tab);
  } finally {
    await chromium.stop();
    server.close();
    await rm(profile, { recursive: true, force: true, maxRetries: 5 });
  }
}
