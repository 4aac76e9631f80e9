#!/usr/bin/env node
// A browser wipes its canvases when the graphics driver restarts, as it may while a phone or a
// laptop sleeps. The valley has to come back. A page test can't wipe a canvas, so this serves the
// built site to Chromium with a probe that does.
import { spawn } from "node:child_process";
import { once } from "node:events";
import { existsSync, mkdtempSync, readFileSync, rmSync } from "node:fs";
import { createServer } from "node:http";
import { tmpdir } from "node:os";
import { extname, join } from "node:path";
import { text } from "node:stream/consumers";

// This runs in the page, before the game's own script, and gives a list of what went wrong.
async function probe() {
  const pens = new Set();
  const getContext = HTMLCanvasElement.prototype.getContext;
  HTMLCanvasElement.prototype.getContext = function (...options) {
    const pen = getContext.apply(this, options);
    pens.add(pen);
    return pen;
  };

  const waitFrames = async (count) => {
    for (let frame = 0; frame < count; frame++) await new Promise(requestAnimationFrame);
  };

  // Until the player sets off, nothing moves in the lower half of the picture.
  const ground = () => {
    const canvas = document.querySelector("#valley");
    const half = Math.floor(canvas.height / 2);
    return canvas.getContext("2d").getImageData(0, half, canvas.width, half).data.join();
  };

  const wipe = (pen) => {
    pen.canvas.dispatchEvent(new Event("contextlost"));
    pen.reset();
    pen.canvas.dispatchEvent(new Event("contextrestored"));
  };

  while (pens.size === 0) await waitFrames(1);
  await waitFrames(10);
  const before = ground();
  const faults = [];

  // The browser restores its canvases one by one, so each has to be enough to bring a repaint.
  for (const wiped of [...Array.from(pens, (pen) => [pen]), [...pens]]) {
    wiped.forEach(wipe);
    await waitFrames(3);
    const names = wiped.map((pen) => pen.canvas.id || "a hidden canvas").join(" and ");
    if (ground() !== before) faults.push(`the picture didn't come back after wiping ${names}`);
  }

  return faults;
}

const probeScript = `(${probe})().catch(error => [String(error)])
  .then(faults => fetch("/faults", { method: "POST", body: JSON.stringify(faults) }))`;
const types = { ".js": "text/javascript", ".mjs": "text/javascript", ".css": "text/css" };
const { promise: reported, resolve: report } = Promise.withResolvers();

const server = createServer(async (request, response) => {
  const path = new URL(request.url, "http://127.0.0.1").pathname;
  const file = join(process.env.SITE, path);
  response.setHeader("content-type", types[extname(path)] ?? "text/html");
  if (path === "/faults") {
    report(JSON.parse(await text(request)));
    response.end();
  } else if (path === "/probe.js") {
    response.end(probeScript);
  } else if (path === "/") {
    const page = readFileSync(join(file, "index.html"), "utf8");
    response.end(page.replace("<head>", `<head><script src="/probe.js"></script>`));
  } else if (existsSync(file)) {
    response.end(readFileSync(file));
  } else {
    response.writeHead(404).end();
  }
});
await once(server.listen(0, "127.0.0.1"), "listening");
const address = `http://127.0.0.1:${server.address().port}/`;

const profile = mkdtempSync(join(tmpdir(), "wiped-canvas-"));
const flags = ["--headless", "--no-sandbox", "--disable-gpu", "--window-size=900,700"];
const browser = spawn(
  process.env.CHROME ?? process.env.CHROME_PATH ?? "chromium",
  [...flags, "--remote-debugging-port=0", `--user-data-dir=${profile}`, address],
  { stdio: ["ignore", "ignore", "pipe"] },
);

// Chromium's helpers write to the profile after it has gone. They share the pipe, so "close" waits
// for them too.
browser.stderr.resume();
const closed = new Promise((resolve) => browser.on("close", resolve));
browser.on("error", (error) => report([`Chromium didn't start: ${error.message}`]));
setTimeout(() => report(["the page didn't answer within 50 seconds"]), 50_000).unref();

const faults = await reported;
browser.kill();
await closed;
server.closeAllConnections();
server.close();
rmSync(profile, { recursive: true, force: true });
for (const fault of faults) console.error(fault);
process.exitCode = faults.length === 0 ? 0 : 1;
