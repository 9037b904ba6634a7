// Serves the built site on the loopback address, and drives Chromium over its debugging pipe.
import { spawn } from "node:child_process";
import { once } from "node:events";
import { mkdtempSync, readFileSync, rmSync } from "node:fs";
import { createServer } from "node:http";
import { tmpdir } from "node:os";
import { extname, join } from "node:path";
import { setTimeout as sleep } from "node:timers/promises";

const types = { ".html": "text/html", ".css": "text/css", ".js": "text/javascript" };

async function serve(site) {
  const server = createServer((request, response) => {
    const path = new URL(request.url, "http://127.0.0.1").pathname.replace(/\/$/, "/index.html");
    try {
      const body = readFileSync(join(site, path));
      response.writeHead(200, { "content-type": types[extname(path)] ?? "text/plain" }).end(body);
    } catch {
      response.writeHead(404).end();
    }
  });

  await once(server.listen(0, "127.0.0.1"), "listening");
  return server;
}

// Returns a function that sends one of the DevTools protocol's commands, and gives its result.
function connect(chromium) {
  const waiting = new Map();
  let lastId = 0, unread = "";
  chromium.stdio[4].setEncoding("utf8").on("data", chunk => {
    const messages = chunk.split("\0");
    messages[0] = unread + messages[0];
    unread = messages.pop();
    for (const message of messages.map(JSON.parse)) waiting.get(message.id)?.(message);
  });

  return (method, params = {}, sessionId) => new Promise((resolve, reject) => {
    waiting.set(++lastId, ({ result, error }) => error ? reject(new Error(error.message)) : resolve(result));
    chromium.stdio[3].write(`${JSON.stringify({ id: lastId, method, params, sessionId })}\0`);
  });
}

// Each tab has storage of its own.
async function openTab(send, url) {
  const { browserContextId } = await send("Target.createBrowserContext");
  const { targetId } = await send("Target.createTarget", { url: "about:blank", browserContextId });
  const { sessionId } = await send("Target.attachToTarget", { targetId, flatten: true });
  const tab = {
    send: (method, params) => send(method, params, sessionId),
    close: () => send("Target.disposeBrowserContext", { browserContextId }),

    // Calls a function in the page until it returns something true.
    async until(step, ...args) {
      const expression = `(${step})(...${JSON.stringify(args)})`;
      for (let tries = 0; tries < 600; tries++) {
        const { result, exceptionDetails } = await tab.send("Runtime.evaluate", { expression, returnByValue: true });
        if (!exceptionDetails && result.value) return result.value;
        await sleep(50);
      }

      throw new Error(`The page never allowed ${expression.slice(0, 200)}`);
    },

    // The paper's size is in inches.
    async print([paperWidth, paperHeight]) {
      const { data } = await tab.send("Page.printToPDF", { paperWidth, paperHeight });
      return Buffer.from(data, "base64");
    },
  };

  await tab.send("Emulation.setDeviceMetricsOverride", { width: 1280, height: 800, deviceScaleFactor: 1, mobile: false });
  await tab.send("Page.navigate", { url });
  return tab;
}

// Gives `use` a function that opens one of the site's addresses.
export async function withChromium(site, use) {
  const server = await serve(site);
  const profile = mkdtempSync(join(tmpdir(), "printing-"));

  // Chromium's own sandbox often can't start in a container, and it opens nothing but this site.
  const flags = [
    "--headless", "--no-sandbox", "--remote-debugging-pipe", "--disable-background-networking",
    `--user-data-dir=${profile}`,
  ];
  const program = process.env.CHROME ?? process.env.CHROME_PATH ?? "chromium";
  const chromium = spawn(program, flags, { stdio: ["ignore", "ignore", "ignore", "pipe", "pipe"] });
  const exited = once(chromium, "exit"), send = connect(chromium);
  try {
    await Promise.race([
      use(address => openTab(send, `http://127.0.0.1:${server.address().port}${address}`)),
      exited.then(() => { throw new Error("Chromium stopped."); }),
    ]);
  } finally {
    chromium.kill();
    server.close();
    server.closeAllConnections();
    await exited;
    rmSync(profile, { recursive: true, force: true, maxRetries: 10 });
  }
}
