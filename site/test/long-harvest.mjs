#!/usr/bin/env node
// Two things that a page test can't show, since its clock is simulated and its browser has locks:
// how long a valley takes to find, and a reload on a site that's served without https.
import { runProbe } from "./run-probe.mjs";

async function probe() {
  delete Navigator.prototype.locks;
  const frame = () => new Promise(requestAnimationFrame);
  const see = async (title) => {
    while (document.querySelector("#notice-title")?.textContent !== title) await frame();
  };

  const click = (label) =>
    [...document.querySelectorAll("button")].find((it) => it.textContent.trim() === label).click();

  if (sessionStorage.faults) {
    await see("Harvest 9305 is over");
    const figures = [...document.querySelectorAll(".standing dd")].map((it) => it.textContent);
    const miscount = figures.join() === "9305,7,135,33" ? [] : [`a reload left ${figures}`];
    return [...JSON.parse(sessionStorage.faults), ...miscount];
  }

  // Of the first ten evenings of every harvest, this one tries the most sketches, which is 25.
  const harvest = { number: 9305, evening: 7, score: 135, lost: 0, stage: "waiting" };
  localStorage["hay-past-the-cat.record"] = JSON.stringify({ best: { sunday: 21 } });
  localStorage["hay-past-the-cat.harvest"] = JSON.stringify(harvest);
  await see("Harvest 9305, evening 7");
  click("Mon");
  await see("Monday: The first load");

  const began = performance.now();
  click("Long harvest");
  await see("Harvest 9305, evening 7");
  await frame();
  const ms = Math.round(performance.now() - began);
  sessionStorage.faults = JSON.stringify(ms <= 2000 ? [] : [`the valley took ${ms} ms`]);

  click("Set off");
  await see(undefined);
  location.reload();
  await new Promise(() => {});
}

await runProbe(probe);
