#!/usr/bin/env node
// A pinch zooms the page, and does nothing else.
import { withBrowser } from "./support/browser.mjs";
import { moves, openLateLink, slider, tap } from "./support/phone.mjs";

// Each finger is [x, y, dx, dy], and the second lands 20 ms after the first.
const pinch = (first, second) => [
  [0, "touchStart", first],
  [20, "touchStart", first, second],
  ...moves(20, 6, first, second),
  [300, "touchEnd"],
];

// The ways to pinch with one finger on a slider. Each is how the fingers spread, and whether the one
// on the slider lands first. All eight on every slider would take minutes, so the sliders take them
// in turn.
const ways = [
  [[50, 50], true],
  [[60, 0], false],
  [[60, -20], true],
  [[0, -60], false],
  [[50, 50], false],
  [[60, 0], true],
  [[60, -20], false],
  [[0, -60], true],
];

await withBrowser(async (openTab) => {
  const phone = await openLateLink(openTab);
  await phone.goToChapter3();
  const zoomOut = () => phone.tell("Emulation.setPageScaleFactor", { pageScaleFactor: 1 });

  async function expectOnlyZoom(steps) {
    await phone.play(steps);
    await phone.expectSameDay();
    await phone.expect("visualViewport.scale > 1.1", true);
    await zoomOut();
  }

  for (const labels of [
    ["When Auntie Ding answers", "When Ermao answers"],
    ["Auntie Ding’s quality", "Ermao’s quality"],
    ["Readers who go on to the next answer", "Readers in a newcomer’s trial"],
  ]) {
    const [upper, lower] = labels.map(slider);
    await phone.scrollTo(upper);
    const [first, second] = [await phone.pointOn(upper), await phone.pointOn(lower)];
    await expectOnlyZoom(pinch([...first, 0, -60], [...second, 0, 60]));
  }

  // One finger on any slider is no different, whichever lands first and whichever way they go.
  const labels = await phone.run(
    "[...document.querySelectorAll('[type=range]')].map((input) => input.ariaLabel)",
  );
  for (const [at, label] of labels.entries()) {
    await phone.scrollTo(slider(label));
    const [x, y] = await phone.pointOn(slider(label), 0.35);
    const [[dx, dy], landsFirst] = ways[at % ways.length];

    // Chromium zooms only once the fingers are about 125 pixels apart.
    const beside = [x + dx, y + 28 * Math.sign(dy || 1), 2 * dx, 2 * dy];

    // On every third slider the finger holds still, which mustn't pass for a tap.
    const on = at % 3 === 0 ? [x, y, 0, 0] : [x, y, -dx, -dy];
    await expectOnlyZoom(landsFirst ? pinch(on, beside) : pinch(beside, on));
  }

  const ding = slider("When Auntie Ding answers");
  await phone.scrollTo(ding);
  const [x, y] = await phone.pointOn(ding);

  // Both fingers are on one slider, and one slides on along it after the other has lifted.
  await expectOnlyZoom([
    ...pinch([x - 30, y, -50, 0], [x + 30, y, 50, 0]).slice(0, -1),
    [200, "touchEnd", null, [x + 80, y]],
    ...moves(200, 4, [x - 80, y, 60, 0]),
    [500, "touchEnd"],
  ]);

  // The second finger lands on a slider once the first is scrolling.
  await phone.scrollTo(ding);
  await expectOnlyZoom([
    [0, "touchStart", [x, y - 90]],
    ...moves(0, 4, [x, y - 90, 0, -70]),
    [200, "touchStart", [x, y - 160], [x, y - 55]],
    ...moves(200, 6, [x, y - 160, -60, 0], [x, y - 55, 60, 20]),
    [500, "touchEnd"],
  ]);

  // A pinch that can't zoom out any further, or that never gets going, isn't a tap either.
  await phone.scrollTo(ding);
  for (const inward of [40, 0]) {
    await phone.play(pinch([x - 70, y, inward, 0], [x + 70, y - 28, -inward, 0]));
    await phone.expectSameDay();
  }

  // The first finger is already on its way, along the slider, as the second lands.
  await expectOnlyZoom([
    [0, "touchStart", [x, y]],
    ...moves(0, 3, [x, y, -24, 0]),
    [60, "touchStart", [x - 24, y], [x + 40, y - 28]],
    ...moves(60, 6, [x - 24, y, -60, 0], [x + 40, y - 28, 60, 0]),
    [300, "touchEnd"],
  ]);

  // A real drag that turns into a pinch is undone, and the slider then takes a tap as usual.
  await phone.scrollTo(ding);
  await phone.play([[0, "touchStart", [x + 40, y]], ...moves(0, 4, [x + 40, y, -40, 0])]);
  await phone.expectValue(ding, "480");
  await phone.play(pinch([x, y, -50, 0], [x + 40, y - 28, 50, 0]).slice(1));
  await phone.expectValue(ding, "900");
  await zoomOut();
  await phone.scrollTo(ding);
  await phone.play(tap(0, [x, y]));
  await phone.expectValue(ding, "480");
});
