// Opens the built page in a Chromium whose canvases are drawn by its graphics process.
import { spawn } from "node:child_process";
import { once } from "node:events";
import { mkdtempSync, readFileSync, rmSync } from "node:fs";
import { createServer } from "node:http";
import { tmpdir } from "node:os";
import { extname, join } from "node:path";

const types = { ".html": "text/html", ".js": "text/javascript", ".css": "text/css" };

const flags = [
  "--headless",
  "--remote-debugging-pipe",
  "--force-prefers-reduced-motion",
  // This gives it a GPU in software, which it restarts however often that crashes.
  "--use-angle=swiftshader",
  "--enable-unsafe-swiftshader",
  "--ignore-gpu-blocklist",
  "--enable-gpu-rasterization",
  "--disable-gpu-process-crash-limit",
  ...(process.getuid?.() === 0 ? ["--no-sandbox"] : []),
];

function serve(request, response) {
  const path = request.url === "/" ? "/index.html" : request.url;
  try {
    const body = readFileSync(join(process.env.SITE, path));
    response.writeHead(200, { "content-type": types[extname(path)] ?? "text/plain" }).end(body);
  } catch {
    response.writeHead(404).end();
  }
}

// Returns a function that sends a DevTools command, and waits for its result.
function connect(browser) {
  const waiting = [];
  let unread = "";
  browser.stdio[4].setEncoding("utf8").on("data", (text) => {
    const messages = (unread + text).split("\0");
    unread = messages.pop();
    for (const message of messages.map((each) => JSON.parse(each))) waiting[message.id]?.(message);
  });

  return (method, params, sessionId) =>
    new Promise((resolve, reject) => {
      const answer = ({ result, error }) => (error ? reject(Error(error.message)) : resolve(result));
      const id = waiting.push(answer) - 1;
      browser.stdio[3].write(JSON.stringify({ id, method, params, sessionId }) + "\0");
    });
}

// Gives `work` a way to run a function in the page, and a way to crash the graphics process.
export async function withPage(work) {
  const server = createServer(serve).listen(0, "127.0.0.1");
  await once(server, "listening");
  const profile = mkdtempSync(join(tmpdir(), "rice-cake-"));
  const program = process.env.CHROME_PATH ?? "chromium";
  const browser = spawn(program, [...flags, `--user-data-dir=${profile}`], {
    stdio: ["ignore", "ignore", "ignore", "pipe", "pipe"],
  });
  const exited = once(browser, "exit");
  const send = connect(browser);
  try {
    const { targetId } = await send("Target.createTarget", { url: "about:blank" });
    const { sessionId } = await send("Target.attachToTarget", { targetId, flatten: true });

    // A small window is quicker to paint.
    const screen = { width: 240, height: 400, deviceScaleFactor: 1, mobile: false };
    await send("Emulation.setDeviceMetricsOverride", screen, sessionId);
    await send("Page.navigate", { url: `http://127.0.0.1:${server.address().port}/` }, sessionId);

    async function inPage(code, ...values) {
      const expression = `(${code})(...${JSON.stringify(values)})`;
      const options = { expression, awaitPromise: true, returnByValue: true };
      const { result, exceptionDetails } = await send("Runtime.evaluate", options, sessionId);
      if (exceptionDetails) throw Error(result.description);
      return result.value;
    }

    await work(inPage, () => send("Browser.crashGpuProcess"));
  } finally {
    send("Browser.close");
    await exited;
    server.close();
    rmSync(profile, { recursive: true, force: true, maxRetries: 5 });
  }
}
