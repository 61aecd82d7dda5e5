#!/usr/bin/env node
// Tries the built page's links where a real browser gets in the way.
import assert from "node:assert/strict";
import { test } from "node:test";
import { setTimeout as sleep } from "node:timers/promises";
import { withTab } from "./support/chromium.mjs";

await withTab(process.env.SITE, async tab => {
  // Waits up to 20 seconds for the page to give this answer.
  async function expectSoon(question, expected) {
    for (let tries = 0; tries < 400 && await tab.run(question) !== expected; tries++) await sleep(50);
    assert.equal(await tab.run(question), expected);
  }

  const address = () => location.href;
  const status = () => document.querySelector(".sharing [role=status]").textContent;
  const linkShown = () => document.querySelector(".sharing textarea")?.value ?? "none";

  // A page that's served by plain HTTP has no clipboard at all.
  const refusals = {
    "refuses": () => { navigator.clipboard.writeText = () => Promise.reject(new DOMException("", "NotAllowedError")); },
    "has no clipboard": () => { delete Navigator.prototype.clipboard; },
  };

  for (const [way, refuse] of Object.entries(refusals)) {
    await test(`if the browser ${way}, the link is shown until it's out of date`, async () => {
      await tab.visit("/?traffic=club&order=21345678&limit=9");
      await tab.run(refuse);
      await tab.click(".sharing button:nth-child(1)");
      await expectSoon(linkShown, `${tab.origin}/?traffic=club&order=21345678`);
      await expectSoon(status, "This browser wouldn’t copy the link, so copy it from here.");
      await tab.click(".sharing button:nth-child(2)");
      await expectSoon(linkShown, `${tab.origin}/?traffic=club`);
      await tab.click(".limits button:nth-child(3)");
      await expectSoon(linkShown, "none");
    });
  }

  for (const path of ["/class/", "/class/index.html"]) {
    await test(`at ${path}, the address and the copied link stay there`, async () => {
      await tab.visit(`${path}?traffic=night#race`);
      await tab.run(() => { navigator.clipboard.writeText = async text => { window.copied = text; }; });
      await tab.click(".limits button:nth-child(3)");
      await expectSoon(address, `${tab.origin}${path}?traffic=night&limit=2`);
      await tab.click(".sharing button");
      await expectSoon(() => window.copied, `${tab.origin}${path}?traffic=night&limit=2`);
      await expectSoon(status, "Copied");
    });
  }

  // Chromium ignores changes of address past 200 in ten seconds, and a held key can get there.
  await test("the address catches up with a burst of changes", async () => {
    await tab.visit("/");
    await tab.run(async () => {
      for (const limit of [...Array.from({ length: 300 }, (_, i) => i % 2), 2]) {
        document.querySelectorAll(".limits button")[limit].click();
        await new Promise(resolve => setTimeout(resolve));
      }
    });

    await expectSoon(address, `${tab.origin}/?traffic=morning&limit=2`);
    await expectSoon(() => document.querySelector(".limits [aria-pressed=true]").textContent, "2");
  });

  await test("Back gives the last of a burst of changes, though the traffic changed straight after", async () => {
    await tab.visit("/");
    await tab.run(async () => {
      const limits = document.querySelectorAll(".limits button"), club = document.querySelectorAll(".exercises button")[1];
      for (const button of [...Array.from({ length: 300 }, (_, i) => limits[i % 2]), limits[2], club, limits[4]]) {
        button.click();
        await new Promise(resolve => setTimeout(resolve));
      }
    });

    await expectSoon(address, `${tab.origin}/?traffic=club&limit=4`);
    await tab.run(() => history.back());
    await expectSoon(address, `${tab.origin}/?traffic=morning&limit=2`);
    await expectSoon(() => document.querySelector("#board h3").textContent, "Morning rush");
    await expectSoon(() => document.querySelector(".limits [aria-pressed=true]").textContent, "2");
  });

  await test("a burst of delays stops at 20:00, and Undo takes back every one", async () => {
    const press = (selector, times) => tab.run(async (selector, times) => {
      for (let i = 0; i < times; i++) {
        document.querySelector(selector).click();
        await new Promise(resolve => setTimeout(resolve));
      }
    }, selector, times);

    await tab.visit("/");
    for (let row = 1; row <= 8; row++) await press(`#board li:nth-child(${row}) .delay`, 41);

    // Each late aircraft was ahead of those that it draws level with, so it stays ahead.
    const flights = "Pipit.L.1180-Wren.L.1180-Raven.M.1190-Stork.H.1190-Heron.H.1190-Gull.M.1200-Finch.L.1200-Condor.S.1200";
    await expectSoon(address, `${tab.origin}/?traffic=${flights}&order=82751643`);

    // 294 of those presses were delays.
    const undo = "#edit-traffic + button", title = () => document.querySelector("#board h3").textContent;
    await press(undo, 293);
    await expectSoon(title, "Custom traffic");
    await press(undo, 1);
    await expectSoon(address, `${tab.origin}/?traffic=morning`);
  });
});
