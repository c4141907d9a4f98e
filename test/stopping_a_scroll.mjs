#!/usr/bin/env node
// A finger that stops a gliding page does nothing else.
import { fail } from "node:assert";
import { withBrowser } from "./support/browser.mjs";
import { moves, openLateLink, slider, tap } from "./support/phone.mjs";

const flick = [[0, "touchStart", [195, 600]], ...moves(0, 7, [195, 600, 0, -210]), [112, "touchEnd"]];
const landing = 312;

async function openChapter3(openTab) {
  const phone = await openLateLink(openTab);
  await phone.goToChapter3();
  await phone.run(`
    addEventListener("touchstart", () => (window.wasStopped = false), { passive: true });
    addEventListener("scrollend", () => (window.wasStopped = true));`);
  return phone;
}

await withBrowser(async (openTab) => {
  let phone = await openChapter3(openTab);

  // Flicks from the top of chapter 3, and plays `steps` while the page glides. On a busy machine
  // they may come after the glide, and are then a real tap, so that try starts over.
  async function stopGlide(steps) {
    for (let tries = 0; tries < 5; tries++) {
      await phone.run("document.querySelector('#replay').scrollIntoView()");
      await phone.settle();
      await phone.play([...flick, ...steps]);
      await phone.settle();
      if (await phone.run("wasStopped")) return;
      phone = await openChapter3(openTab);
    }

    fail("the finger never stopped the page");
  }

  for (let y = 160; y <= 640; y += 40) {
    await stopGlide(tap(landing, [150, y]));
    await phone.expectSameDay();
  }

  // A finger may also rest for a while, roll a little, or go on to scroll some more.
  for (const [rest, dx, dy] of [[700, 0, 0], [0, 6, 2], [0, -24, 4], [100, 10, 90], [0, 60, -60]]) {
    await stopGlide([
      [landing, "touchStart", [150, 400]],
      ...moves(landing + rest, 4, [150, 400, dx, dy]),
      [landing + rest + 200, "touchEnd"],
    ]);
    await phone.expectSameDay();
  }

  // Once the page is still, a tap moves a slider, however long it lasts. So does a sideways drag.
  const bao = slider("When Little Bao answers");
  await phone.scrollTo(bao);
  const [[middle, y], [end]] = [await phone.pointOn(bao), await phone.pointOn(bao, 0.99)];
  await phone.play(tap(0, [middle, y]));
  await phone.expectValue(bao, "480");
  await phone.play(tap(0, [end, y], 700));
  await phone.expectValue(bao, "960");
  await phone.play([[0, "touchStart", [end, y]], ...moves(0, 6, [end, y, middle - end, 0])]);
  await phone.expectValue(bao, "480");
  await phone.play([[0, "touchEnd"]]);
});
