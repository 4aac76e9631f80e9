#!/usr/bin/env node
// A browser wipes its canvases when the graphics driver restarts, as it may while a phone or a
// laptop sleeps. The valley has to come back. A page test can't wipe a canvas, so this serves the
// built site to Chromium with a probe that does.
import { runProbe } from "./run-probe.mjs";

// This runs in the page, before the game's own script, and gives a list of what went wrong.
async function probe() {
  const pens = new Set();
  const getContext = HTMLCanvasElement.prototype.getContext;
  HTMLCanvasElement.prototype.getContext = function (...options) {
    const pen = getContext.apply(this, options);
    pens.add(pen);
    return pen;
  };

  const waitFrames = async (count) => {
    for (let frame = 0; frame < count; frame++) await new Promise(requestAnimationFrame);
  };

  // Until the player sets off, nothing moves in the lower half of the picture.
  const ground = () => {
    const canvas = document.querySelector("#valley");
    const half = Math.floor(canvas.height / 2);
    return canvas.getContext("2d").getImageData(0, half, canvas.width, half).data.join();
  };

  const wipe = (pen) => {
    pen.canvas.dispatchEvent(new Event("contextlost"));
    pen.reset();
    pen.canvas.dispatchEvent(new Event("contextrestored"));
  };

  while (pens.size === 0) await waitFrames(1);
  await waitFrames(10);
  const before = ground();
  const faults = [];

  // The browser restores its canvases one by one, so each has to be enough to bring a repaint.
  for (const wiped of [...Array.from(pens, (pen) => [pen]), [...pens]]) {
    wiped.forEach(wipe);
    await waitFrames(3);
    const names = wiped.map((pen) => pen.canvas.id || "a hidden canvas").join(" and ");
    if (ground() !== before) faults.push(`the picture didn't come back after wiping ${names}`);
  }

  return faults;
}

await runProbe(probe);
