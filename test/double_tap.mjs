#!/usr/bin/env node
// On a slow phone, the second half of a double tap on "Go straight to chapter 3" does nothing.
import { setTimeout as sleep } from "node:timers/promises";
import { withBrowser } from "./support/browser.mjs";
import { moves, openLateLink, slider, tap } from "./support/phone.mjs";

const firstIsBest = ".experiments button:last-child";

await withBrowser(async (openTab) => {
  for (const slowdown of [4, 10, 20]) {
    const phone = await openLateLink(openTab);
    const button = await phone.pointOn("#notice button");
    await phone.tell("Emulation.setCPUThrottlingRate", { rate: slowdown });
    await phone.play([...tap(0, button, 50), ...tap(250, button, 50)]);
    await phone.settle();
    await phone.tell("Emulation.setCPUThrottlingRate", { rate: 1 });
    await phone.expectSameDay();

    // Once the page has settled, a tap works.
    await phone.play(tap(0, await phone.pointOn(firstIsBest)));
    await phone.expectValue(slider("Ah Fei’s quality"), "95");
  }

  // However late the page hears of it, no press that landed within the half second works a control.
  const phone = await openLateLink(openTab);
  const start = Date.now();
  await phone.play(tap(0, await phone.pointOn("#notice button"), 10), start);
  await sleep(1000);

  async function click(time, [x, y]) {
    for (const type of ["mousePressed", "mouseReleased"]) {
      const event = { type, x, y, button: "left", clickCount: 1, timestamp: (start + time) / 1000 };
      await phone.tell("Input.dispatchMouseEvent", event);
    }
  }

  const drag = (time, [x, y]) => [
    [time, "touchStart", [x, y]],
    ...moves(time, 1, [x, y, 60, 0]),
    [time + 20, "touchEnd"],
  ];
  const controls = [
    firstIsBest,
    ".dial button",
    slider("Ermao’s quality"),
    slider("When Ermao answers"),
    slider("Readers in a newcomer’s trial"),
    ".settings label:has([role=switch])",
    ".settings button",
  ];
  for (const [at, control] of controls.entries()) {
    await phone.scrollTo(control);
    const [point, time] = [await phone.pointOn(control), 20 + at * 60];
    await phone.play([...tap(time, point, 10), ...drag(time + 20, point)], start);
    await click(time + 50, point);
    await phone.expectSameDay();
  }

  // It's the landing that counts, and not the lift.
  await phone.scrollTo(firstIsBest);
  const point = await phone.pointOn(firstIsBest);
  await phone.play(tap(495, point, 150), start);
  await phone.expectSameDay();
  await phone.play(tap(700, point), start);
  await phone.expectValue(slider("Ah Fei’s quality"), "95");
});
