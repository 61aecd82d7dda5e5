#!/usr/bin/env node
// Delays everyone on the built page as far as they'll go, and takes it all back.
import { test } from "node:test";
import { withTab } from "./support/chromium.mjs";

await withTab(process.env.SITE, async tab => {
  const address = () => location.href;
  const press = (selector, times) => tab.burst(Array(times).fill(selector));

  await test("a burst of delays stops at 20:00, and Undo takes back every one", async () => {
    await tab.visit("/");
    for (let row = 1; row <= 8; row++) await press(`#board li:nth-child(${row}) .delay`, 41);

    // Each late aircraft was ahead of those that it draws level with, so it stays ahead.
    const flights = "Pipit.L.1180-Wren.L.1180-Raven.M.1190-Stork.H.1190-Heron.H.1190-Gull.M.1200-Finch.L.1200-Condor.S.1200";
    await tab.expectSoon(address, `${tab.origin}/?traffic=${flights}&order=82751643`);

    // 294 of those presses were delays.
    const undo = "#edit-traffic + button", title = () => document.querySelector("#board h3").textContent;
    await press(undo, 293);
    await tab.expectSoon(title, "Custom traffic");
    await press(undo, 1);
    await tab.expectSoon(address, `${tab.origin}/?traffic=morning`);
  });
});
