// Serves the built site as plain files, and drives Chromium by its DevTools protocol.
import { spawn } from "node:child_process";
import { once } from "node:events";
import { mkdtemp, readFile, rm } from "node:fs/promises";
import { createServer } from "node:http";
import { tmpdir } from "node:os";
import { join } from "node:path";
import { setTimeout as sleep } from "node:timers/promises";
import { isDeepStrictEqual } from "node:util";

const { SITE, CHROME, CHROME_PATH } = process.env;

async function serveFile(request, response) {
  const path = new URL(request.url, "http://site").pathname.replace(/\/$/, "/index.html");
  const body = await readFile(join(SITE, path)).catch(() => undefined);
  const type = path.endsWith(".js") ? "text/javascript" : "text/html";
  response.writeHead(body ? 200 : 404, { "content-type": type }).end(body);
}

// Returns a function that sends Chromium a command and gives its reply.
function connect(chromium) {
  const waiting = [];
  let unread = "";
  chromium.stdio[4].setEncoding("utf8").on("data", (text) => {
    const messages = (unread + text).split("\0");
    unread = messages.pop();
    for (const { id, result } of messages.map((message) => JSON.parse(message))) {
      waiting[id]?.(result);
    }
  });

  return (method, params, sessionId) =>
    new Promise((resolve) => {
      const id = waiting.push(resolve) - 1;
      chromium.stdio[3].write(`${JSON.stringify({ id, method, params, sessionId })}\0`);
    });
}

// Opens a tab in a browser that has never seen the site.
async function openTab(send, origin, languages) {
  const { browserContextId } = await send("Target.createBrowserContext");
  const { targetId } = await send("Target.createTarget", { url: "about:blank", browserContextId });
  const { sessionId } = await send("Target.attachToTarget", { targetId, flatten: true });
  const tell = (method, params) => send(method, params, sessionId);
  const run = async (expression) =>
    (await tell("Runtime.evaluate", { expression, returnByValue: true }))?.result.value;
  await tell("Emulation.setUserAgentOverride", { userAgent: "", acceptLanguage: languages });

  // Waits for `expression` to give `wanted`, and to give it still once the page has settled.
  async function expect(expression, wanted) {
    const holds = async () => isDeepStrictEqual(await run(expression), wanted);
    for (let tries = 0; tries < 200 && !(await holds()); tries++) await sleep(50);
    await sleep(100);
    if (await holds()) return;
    const [address, found] = [await run("location.href"), JSON.stringify(await run(expression))];
    throw new Error(`at ${address}, ${expression} is ${found}, not ${JSON.stringify(wanted)}`);
  }

  async function load(method, params) {
    await run("window.isOldDocument = true");
    await tell(method, params);
    await expect("!window.isOldDocument && document.querySelector('h1') !== null", true);
  }

  return {
    tell,
    run,
    expect,
    visit: (address) => load("Page.navigate", { url: origin + address }),
    reload: () => load("Page.reload"),
    click: (selector) => run(`document.querySelector("${selector}").click()`),
  };
}

// Runs `steps`, which opens each tab by giving a browser's languages, such as "fr,en".
export async function withBrowser(steps) {
  const server = createServer(serveFile).listen(0, "127.0.0.1");
  await once(server, "listening");
  const origin = `http://127.0.0.1:${server.address().port}`;
  const profile = await mkdtemp(join(tmpdir(), "static-site-"));
  const chromium = spawn(
    CHROME ?? CHROME_PATH ?? "chromium",
    ["--headless", "--no-sandbox", "--remote-debugging-pipe", `--user-data-dir=${profile}`],
    { stdio: ["ignore", "ignore", "ignore", "pipe", "pipe"], timeout: 300_000 },
  );
  const exited = once(chromium, "exit");
  const send = connect(chromium);
  const quit = exited.then(() => Promise.reject(new Error("Chromium quit early")));
  try {
    await Promise.race([steps((languages) => openTab(send, origin, languages)), quit]);
  } finally {
    chromium.kill();
    await exited;
    server.close().closeAllConnections();
    await rm(profile, { recursive: true, force: true, maxRetries: 10 });
  }
}
