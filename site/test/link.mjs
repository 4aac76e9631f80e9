#!/usr/bin/env node
// What a page test can't show about links, since its browser always copies and has locks: a real
// refusal to copy, and a link that's opened in mid-evening on a site that's served without https.
import { runProbe } from "./run-probe.mjs";

async function probe() {
  delete Navigator.prototype.locks;
  const until = async (isDone) => {
    while (!isDone()) await new Promise(requestAnimationFrame);
  };

  const textOf = (selector) => document.querySelector(selector)?.textContent;
  const see = (title) => until(() => textOf("#notice-title") === title);
  const click = (label) =>
    [...document.querySelectorAll("button")].find((it) => it.textContent.trim() === label).click();

  const faults = JSON.parse(sessionStorage.faults ?? "[]");
  const expectLinkToShow = async (number) => {
    document.execCommand = () => false;
    await see(`Harvest ${number}, evening 1`);
    click("Copy link");
    await until(() => textOf(".copying"));
    const link = `${location.origin}/?harvest=${number}`;
    const report = textOf(".copying");
    if (report !== `Copy this by hand: ${link}`) faults.push(`the card said "${report}"`);
    if (`${getSelection()}` !== link) faults.push(`"${getSelection()}" was selected`);
    if (location.search !== "") faults.push(`the address kept ${location.search}`);
  };

  const visit = (address) => new Promise(() => location.assign(address));

  if (location.search === "?harvest=4321") {
    delete Navigator.prototype.clipboard;
    await expectLinkToShow(4321);
    return faults;
  }

  if (location.search === "?harvest=7") {
    navigator.clipboard.writeText = () => Promise.reject(new DOMException("", "NotAllowedError"));
    await expectLinkToShow(7);
    sessionStorage.faults = JSON.stringify(faults);
    click("Set off");
    await see(undefined);
    await visit("/?harvest=4321");
  }

  localStorage["hay-past-the-cat.record"] = JSON.stringify({ best: { sunday: 21 } });
  await visit("/?harvest=7");
}

await runProbe(probe);
