#!/usr/bin/env node
// Looks at the built page in high contrast (forced colors), light and dark.
import assert from "node:assert/strict";
import { test } from "node:test";
import { withTab } from "./support/chromium.mjs";
import { contrast, countIn } from "./support/pixels.mjs";

const schemes = ["light", "dark"];
const tens = (from, to) => Array.from({ length: (to - from) / 10 }, (_, i) => from + 10 * i);

// How much detail there is in a box: the pixels that differ plainly from the next one across or down.
function edgesIn(picture, box) {
  const differ = (a, b) => contrast(a, b) >= 1.3;
  return countIn(box, (x, y) => differ(picture(x, y), picture(x + 1, y)) || differ(picture(x, y), picture(x, y + 1)));
}

// Every element that's on the screen, with the detail that can be seen in it and around its edge.
async function detailOf(tab) {
  const picture = await tab.picture(), boxes = await tab.boxes("body *");
  const names = await tab.run(() => [...document.querySelectorAll("body *")].map(
    element => `${element.closest(".scope")?.id ?? "page"} ${[element.localName, ...element.classList].join(".")}`,
  ));
  return boxes.map(({ left, right, top, bottom }, i) => ({
    name: names[i],
    edges: edgesIn(picture, { left: left - 1, right: right + 1, top: top - 1, bottom: bottom + 1 }),
  }));
}

await withTab(process.env.SITE, async tab => {
  for (const scheme of schemes) {
    await tab.setColors(scheme, true);
    await tab.visit("/");
    const picture = await tab.picture();
    const [zero, , four] = (await tab.boxes("#board .axis span")).map(label => label.x + label.width / 2);
    const xAt = seconds => zero + (four - zero) * seconds / 240;

    // The ten-second steps in which something is drawn on a row, whose far end is empty.
    function drawn(row, from, to, least) {
      const background = picture(xAt(830), row.top + row.height / 2);
      return tens(from, to).filter(second => {
        const box = { ...row, left: xAt(second), right: xAt(second + 10) };
        return countIn(box, (x, y) => contrast(picture(x, y), background) >= least) > 0;
      });
    }

    await test(`${scheme}: Condor's wake and Wren's wait last until 4:00`, async () => {
      const [condor, wren] = await tab.boxes("#board .lane");

      // A wake fades as it ages, so less is asked of it.
      assert.deepEqual(drawn(condor, 0, 240, 2), tens(0, 240));
      assert.deepEqual(drawn(wren, 10, 240, 3), tens(10, 240));
      for (const row of [condor, wren]) assert.deepEqual(drawn(row, 310, 820, 1.1), []);
    });

    await test(`${scheme}: the runway is in use until 1:00, and then striped until 4:00`, async () => {
      const [bar] = await tab.boxes("#board .runway-bar");
      const inUse = picture(xAt(30), bar.top + bar.height / 2);

      // This leaves out the start of each step, where a landing has its white line.
      const isStriped = second => {
        const box = { ...bar, left: xAt(second + 4), right: xAt(second + 9) };
        return countIn(box, (x, y) => contrast(picture(x, y), inUse) >= 2) > 0;
      };

      assert.deepEqual(drawn(bar, 0, 240, 3), tens(0, 240));
      assert.deepEqual(tens(0, 300).filter(isStriped), tens(60, 240));
    });

    await test(`${scheme}: the key's five samples and the four kinds of aircraft stand out`, async () => {
      const samples = await tab.boxes("#board .key > i");
      assert.equal(samples.length, 5);
      for (const weight of ["light", "medium", "heavy", "super"]) {
        samples.push((await tab.boxes(`#board .plane.weight-${weight}`))[0]);
      }

      for (const [i, box] of samples.entries()) {
        const background = picture(box.left, box.top - 1);
        assert(countIn(box, (x, y) => contrast(picture(x, y), background) >= 3) >= 20, `sample ${i + 1} is faint`);
      }
    });

    // The chosen button needs a mark of its own, as large as a ring of a pixel and a half, that's
    // missing from it when another is chosen.
    for (const group of ["#pair", ".limits", ".chart"]) {
      await test(`${scheme}: the choice in ${group} is plain to see`, async () => {
        await tab.visit("/");
        await tab.click("#challenge .primary");
        const [box] = await tab.boxes(`${group} [aria-pressed="true"]`);
        const chosen = await tab.picture();
        await tab.click(`${group} [aria-pressed="false"]`);
        const passedOver = await tab.picture();
        const marked = countIn(box, (x, y) => contrast(chosen(x, y), passedOver(x, y)) >= 3);
        assert(marked >= 3 * (box.width + box.height), `only ${marked} pixels mark it`);
      });
    }

    // This names no drawing, so it covers one that's added later. Lettering and borders shift a
    // little with the colors, which is why a fifth of the detail may go.
    for (const [address, width] of [["/", 1200], ["/?traffic=night", 390]]) {
      await test(`${scheme}: everything at ${address} shows what it does in ordinary colors`, async () => {
        const seen = [];
        for (const isForced of [false, true]) {
          await tab.setColors(scheme, isForced);
          await tab.visit(address, width, 10_000);
          await tab.click("#challenge .primary");
          await tab.click("#edit-traffic");
          seen.push(await detailOf(tab));
        }

        const [ordinary, forced] = seen;
        const faded = ordinary.filter(({ edges }, i) => forced[i].edges < 0.8 * edges);
        assert.deepEqual([...new Set(faded.map(({ name }) => name))], []);
      });
    }
  }
});
