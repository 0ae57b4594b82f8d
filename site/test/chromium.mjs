// Opens the built site in Chromium, by the DevTools protocol.
import { spawn } from "node:child_process";
import { once } from "node:events";
import { mkdtemp, readFile, rm } from "node:fs/promises";
import { createServer } from "node:http";
import { tmpdir } from "node:os";
import { extname, join } from "node:path";
import { setTimeout as sleep } from "node:timers/promises";

const types = { ".html": "text/html", ".js": "text/javascript", ".css": "text/css" };

// Calls `use` with a tab, and then stops the browser and the server.
export async function withTab(site, use) {
  const server = await serve(site);
  const profile = await mkdtemp(join(tmpdir(), "chromium-"));
  const flags = ["--headless", "--remote-debugging-pipe", `--user-data-dir=${profile}`];

  // Chromium won't start its sandbox for root.
  if (process.getuid() === 0) flags.push("--no-sandbox");
  const browser = spawn(process.env.CHROME_PATH ?? "chromium", flags, {
    stdio: ["ignore", "ignore", "ignore", "pipe", "pipe"],
    timeout: 300_000,
  });
  const closed = once(browser, "close");
  const call = connect(browser);
  try {
    await use(new Tab(`http://127.0.0.1:${server.address().port}`, call));
  } finally {
    call("Browser.close").catch(() => {});
    await closed;
    server.close();
    await rm(profile, { recursive: true, maxRetries: 5 });
  }
}

class Tab {
  constructor(origin, callBrowser) {
    this.origin = origin;
    this.callBrowser = callBrowser;
  }

  call(method, params) {
    return this.callBrowser(method, params, this.sessionId);
  }

  // Each visit is in a new private window, whose local storage begins with just `stored`.
  async visit(address, width, height, stored = {}) {
    if (this.context) await this.callBrowser("Target.disposeBrowserContext", this.context);
    this.context = await this.callBrowser("Target.createBrowserContext");
    const target = await this.callBrowser("Target.createTarget", {
      url: "about:blank",
      ...this.context,
    });
    const session = await this.callBrowser("Target.attachToTarget", { ...target, flatten: true });
    this.sessionId = session.sessionId;

    const window = { width, height, deviceScaleFactor: 1, mobile: false };
    await this.call("Emulation.setDeviceMetricsOverride", window);
    await this.call("Page.enable");
    await this.call("Page.addScriptToEvaluateOnNewDocument", {
      source: `Object.assign(localStorage, ${JSON.stringify(stored)})`,
    });
    await this.call("Page.navigate", { url: this.origin + address });
    await this.until(() => document.querySelector("main") !== null);
  }

  // Runs `code` in the page.
  async run(code, ...values) {
    const expression = `(${code})(...${JSON.stringify(values)})`;
    const reply = await this.call("Runtime.evaluate", {
      expression,
      returnByValue: true,
      awaitPromise: true,
    });
    if (reply.exceptionDetails) throw new Error(reply.result.description);
    return reply.result.value;
  }

  async until(code, ...values) {
    for (let tries = 0; !(await this.run(code, ...values)); tries++) {
      if (tries === 600) throw new Error(`the page never got to ${code} ${values}`);
      await sleep(50);
    }
  }

  // Presses the first button that has this text, once there is one.
  async click(label) {
    await this.until((text) => {
      const button = [...document.querySelectorAll("button")].find((it) => it.innerText === text);
      button?.click();
      return button !== undefined;
    }, label);
  }

  // Returns a PDF, once any dialog has faded in. The paper's size is in inches.
  async print(paperWidth, paperHeight) {
    await this.until(() => document.getAnimations().every((it) => it.playState !== "running"));
    const { data } = await this.call("Page.printToPDF", { paperWidth, paperHeight });
    return Buffer.from(data, "base64");
  }
}

async function serve(site) {
  const server = createServer(async (request, response) => {
    const { pathname } = new URL(request.url, "http://127.0.0.1");
    const file = join(site, pathname === "/" ? "index.html" : pathname);
    try {
      const body = await readFile(file);
      response.writeHead(200, { "content-type": types[extname(file)] ?? "text/plain" }).end(body);
    } catch {
      response.writeHead(404).end();
    }
  });
  await once(server.listen(0, "127.0.0.1"), "listening");
  return server.unref();
}

// The messages are JSON, each ended by a zero byte.
function connect(browser) {
  const [, , , input, output] = browser.stdio;
  const waiting = new Map();
  let lastId = 0, unread = "";
  output.setEncoding("utf8").on("data", (chunk) => {
    const messages = (unread + chunk).split("\0");
    unread = messages.pop();
    for (const { id, result, error } of messages.map((text) => JSON.parse(text))) {
      if (error) waiting.get(id).reject(new Error(error.message));
      else waiting.get(id)?.resolve(result);
    }
  });

  return (method, params = {}, sessionId) => new Promise((resolve, reject) => {
    waiting.set(++lastId, { resolve, reject });
    setTimeout(() => reject(new Error(`Chromium didn't answer ${method}`)), 60_000).unref();
    input.write(`${JSON.stringify({ id: lastId, method, params, sessionId })}\0`);
  });
}
