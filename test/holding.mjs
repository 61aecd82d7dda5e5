#!/usr/bin/env node
// Holds a row at the window's edge in real time. A page test's frames are simulated, so it can't see
// a page that goes too far for one frame and then comes back.
import assert from "node:assert/strict";
import { test } from "node:test";
import { setTimeout as sleep } from "node:timers/promises";
import { withTab } from "./support/chromium.mjs";

await withTab(process.env.SITE, async tab => {
  const mouse = (type, x, y) => tab.send("Input.dispatchMouseEvent", { type, x, y, button: "left", buttons: 1, clickCount: 1 });

  await test("no frame shows the page past the end of the list", async () => {
    await tab.visit("/", 1366, 450);
    await tab.run(() => document.querySelector("#board").scrollIntoView({ behavior: "instant" }));
    const [row] = await tab.boxes("#board .who");
    await mouse("mousePressed", row.x + 5, row.y + 5);
    await tab.run(() => {
      window.bottoms = [];
      addEventListener("scroll", () => bottoms.push(document.querySelector(".strips").getBoundingClientRect().bottom));
    });

    for (const y of [row.y + 30, 400, 448]) await mouse("mouseMoved", row.x + 5, y);
    await tab.waitFor(() => bottoms.at(-1) <= 450, true);
    await sleep(1000);
    const bottoms = await tab.run(() => bottoms);
    assert.ok(bottoms.at(-1) <= 450 && Math.min(...bottoms) >= 430, `the list's bottom was at ${bottoms}`);
  });
});
