// Serves the built site to Chromium, with a probe that runs in the page before the game's own
// script. The probe gives a list of what went wrong, which fails the script unless it's empty.
import { spawn } from "node:child_process";
import { once } from "node:events";
import { existsSync, mkdtempSync, readFileSync, rmSync } from "node:fs";
import { createServer } from "node:http";
import { tmpdir } from "node:os";
import { extname, join } from "node:path";
import { text } from "node:stream/consumers";

export async function runProbe(probe) {
  const probeScript = `(${probe})().catch(error => [String(error)])
    .then(faults => fetch("/faults", { method: "POST", body: JSON.stringify(faults) }))`;
  const types = { ".js": "text/javascript", ".mjs": "text/javascript", ".css": "text/css" };
  const { promise: reported, resolve: report } = Promise.withResolvers();

  const server = createServer(async (request, response) => {
    const path = new URL(request.url, "http://127.0.0.1").pathname;
    const file = join(process.env.SITE, path);
    response.setHeader("content-type", types[extname(path)] ?? "text/html");
    if (path === "/faults") {
      report(JSON.parse(await text(request)));
      response.end();
    } else if (path === "/probe.js") {
      response.end(probeScript);
    } else if (path === "/") {
      const page = readFileSync(join(file, "index.html"), "utf8");
      response.end(page.replace("<head>", `<head><script src="/probe.js"></script>`));
    } else if (existsSync(file)) {
      response.end(readFileSync(file));
    } else {
      response.writeHead(404).end();
    }
  });
  await once(server.listen(0, "127.0.0.1"), "listening");
  const address = `http://127.0.0.1:${server.address().port}/`;

  const profile = mkdtempSync(join(tmpdir(), "probe-"));
  const flags = ["--headless", "--no-sandbox", "--disable-gpu", "--window-size=900,700"];
  const browser = spawn(
    process.env.CHROME ?? process.env.CHROME_PATH ?? "chromium",
    [...flags, "--remote-debugging-port=0", `--user-data-dir=${profile}`, address],
    { stdio: ["ignore", "ignore", "pipe"] },
  );

  // Chromium's helpers write to the profile after it has gone. They share the pipe, so "close" waits
  // for them too.
  browser.stderr.resume();
  const closed = new Promise((resolve) => browser.on("close", resolve));
  browser.on("error", (error) => report([`Chromium didn't start: ${error.message}`]));
  setTimeout(() => report(["the page didn't answer within 50 seconds"]), 50_000).unref();

  const faults = await reported;
  browser.kill();
  await closed;
  server.closeAllConnections();
  server.close();
  rmSync(profile, { recursive: true, force: true });
  for (const fault of faults) console.error(fault);
  process.exitCode = faults.length === 0 ? 0 : 1;
}
