#!/usr/bin/env node
// Two things that a page test can't show, since it holds only the left mouse button and reads only
// a canvas's colors: which buttons blow the horn, and the color of the daylight as it runs low.
import { runProbe } from "./run-probe.mjs";

async function probe() {
  // Each frame counts as a tenth of a second, which is the most that the game allows.
  const nextFrame = requestAnimationFrame;
  const frame = () => new Promise(nextFrame);
  window.requestAnimationFrame = (draw) => nextFrame((time) => draw(time * 1000));

  const find = (selector) => document.querySelector(selector);
  const see = async (selector, text) => {
    while (find(selector)?.textContent !== text) await frame();
  };

  // Wednesday has the least daylight to wait through.
  localStorage["hay-past-the-cat.record"] = JSON.stringify({ best: { monday: 9, tuesday: 9 } });
  await see("#notice-title", "Wednesday: Barn to barn");
  find(".notice .primary").click();
  await see("#notice-title", undefined);

  const faults = [];
  const mouse = (type, button) => {
    const details = { button, pointerId: 1, pointerType: "mouse", bubbles: true };
    find("#valley").dispatchEvent(new PointerEvent(type, details));
    return frame();
  };

  // The left button stays down, so that the hay is still on the road at dusk.
  for (const [name, button] of [["right", 2], ["middle", 1], ["left", 0]]) {
    await mouse("pointerdown", button);
    const isBlowing = find(".horn button").ariaPressed === "true";
    if (isBlowing !== (name === "left")) faults.push(`the ${name} button gave ${isBlowing}`);
    if (name !== "left") await mouse("pointerup", button);
  }

  const colorOf = (figure) => getComputedStyle(find(`${figure} dd`)).color;
  const [usual, scattered] = [colorOf(".daylight"), colorOf(".bales .scattered")];
  if (usual === scattered) faults.push("the daylight looked low from the start");
  for (const [left, color] of [["11 s", usual], ["10 s", scattered]]) {
    await see(".daylight dd", left);
    if (colorOf(".daylight") !== color) faults.push(`${left} was in ${colorOf(".daylight")}`);
  }

  return faults;
}

await runProbe(probe);
