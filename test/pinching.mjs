#!/usr/bin/env node
// A pinch zooms the page, and does nothing else.
import { withBrowser } from "./support/browser.mjs";
import { moves, openLateLink, slider } from "./support/phone.mjs";

// Each finger is [x, y, dx, dy], and the second lands 20 ms after the first.
const pinch = (first, second) => [
  [0, "touchStart", first],
  [20, "touchStart", first, second],
  ...moves(20, 6, first, second),
  [300, "touchEnd"],
];

await withBrowser(async (openTab) => {
  const phone = await openLateLink(openTab);
  await phone.goToChapter3();

  async function expectOnlyZoom(steps) {
    await phone.play(steps);
    await phone.expectSameDay();
    await phone.expect("visualViewport.scale > 1.1", true);
    await phone.tell("Emulation.setPageScaleFactor", { pageScaleFactor: 1 });
  }

  for (const labels of [
    ["When Auntie Ding answers", "When Ermao answers"],
    ["Auntie Ding’s quality", "Ermao’s quality"],
    ["Readers who go on to the next answer", "Readers in a newcomer’s trial"],
  ]) {
    const [upper, lower] = labels.map(slider);
    await phone.scrollTo(upper);
    const [first, second] = [await phone.pointOn(upper), await phone.pointOn(lower)];
    await expectOnlyZoom(pinch([...first, 0, -60], [...second, 0, 60]));
  }
});
