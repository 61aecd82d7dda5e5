#!/usr/bin/env node
// Tries the built page's links where a real browser gets in the way.
import { test } from "node:test";
import { withTab } from "./support/chromium.mjs";

await withTab(process.env.SITE, async tab => {
  const limit = places => `.limits button:nth-child(${places + 1})`;
  const address = () => location.href;
  const status = () => document.querySelector(".sharing [role=status]").textContent;
  const linkShown = () => document.querySelector(".sharing textarea")?.value ?? "none";

  // A page that's served by plain HTTP has no clipboard at all.
  const refusals = {
    "refuses": () => { navigator.clipboard.writeText = () => Promise.reject(new DOMException("", "NotAllowedError")); },
    "has no clipboard": () => { delete Navigator.prototype.clipboard; },
  };

  for (const [way, refuse] of Object.entries(refusals)) {
    await test(`if the browser ${way}, the link is shown until it's out of date`, async () => {
      await tab.visit("/?traffic=club&order=21345678&limit=9");
      await tab.run(refuse);
      await tab.click(".sharing button:nth-child(1)");
      await tab.expectSoon(linkShown, `${tab.origin}/?traffic=club&order=21345678`);
      await tab.expectSoon(status, "This browser wouldn’t copy the link, so copy it from here.");
      await tab.click(".sharing button:nth-child(2)");
      await tab.expectSoon(linkShown, `${tab.origin}/?traffic=club`);
      await tab.click(limit(2));
      await tab.expectSoon(linkShown, "none");
    });
  }

  for (const path of ["/class/", "/class/index.html"]) {
    await test(`at ${path}, the address and the copied link stay there`, async () => {
      await tab.visit(`${path}?traffic=night#race`);
      await tab.run(() => { navigator.clipboard.writeText = async text => { window.copied = text; }; });
      await tab.click(limit(2));
      await tab.expectSoon(address, `${tab.origin}${path}?traffic=night&limit=2`);
      await tab.click(".sharing button");
      await tab.expectSoon(() => window.copied, `${tab.origin}${path}?traffic=night&limit=2`);
      await tab.expectSoon(status, "Copied");
    });
  }

  // Chromium ignores changes of address past 200 in ten seconds, and a held key can get there.
  const manyLimits = Array.from({ length: 300 }, (_, i) => limit(i % 2));

  await test("the address catches up with a burst of changes", async () => {
    await tab.visit("/");
    await tab.burst([...manyLimits, limit(2)]);
    await tab.expectSoon(address, `${tab.origin}/?traffic=morning&limit=2`);
    await tab.expectSoon(() => document.querySelector(".limits [aria-pressed=true]").textContent, "2");
  });

  await test("Back gives the last of a burst of changes, though the traffic changed straight after", async () => {
    await tab.visit("/");
    await tab.burst([...manyLimits, limit(2), ".exercises article:nth-child(2) button", limit(4)]);
    await tab.expectSoon(address, `${tab.origin}/?traffic=club&limit=4`);
    await tab.run(() => history.back());
    await tab.expectSoon(address, `${tab.origin}/?traffic=morning&limit=2`);
    await tab.expectSoon(() => document.querySelector("#board h3").textContent, "Morning rush");
    await tab.expectSoon(() => document.querySelector(".limits [aria-pressed=true]").textContent, "2");
  });
});
