#!/usr/bin/env node
// A finger that stops a gliding page does nothing else.
import { fail } from "node:assert";
import { withBrowser } from "./support/browser.mjs";
import { moves, openLateLink, slider, tap } from "./support/phone.mjs";

const flick = [[0, "touchStart", [195, 600]], ...moves(0, 7, [195, 600, 0, -210]), [112, "touchEnd"]];
const landing = 312;

async function openChapter3(openTab) {
  const phone = await openLateLink(openTab);
  await phone.goToChapter3();
  await phone.run(`
    addEventListener("touchstart", () => (window.wasStopped = false), { passive: true });
    addEventListener("scrollend", () => (window.wasStopped = true));`);
  return phone;
}

await withBrowser(async (openTab) => {
  let phone = await openChapter3(openTab);

  // Flicks from the top of chapter 3, and plays `steps` while the page glides. On a busy machine
  // they may come after the glide, and are then a real tap, so that try starts over.
  async function stopGlide(steps) {
    for (let tries = 0; tries < 5; tries++) {
      await phone.run("document.querySelector('#replay').scrollIntoView()");
      await phone.settle();
      await phone.play([...flick, ...steps]);
      await phone.settle();
      if (await phone.run("wasStopped")) return;
      phone = await openChapter3(openTab);
    }

    fail("the finger never stopped the page");
  }

  await stopGlide(tap(landing, [150, 400]));
  await phone.expectSameDay();

  // Once the page is still, a tap moves a slider.
  const bao = slider("When Little Bao answers");
  await phone.play(tap(0, await phone.pointOn(bao)));
  await phone.expectValue(bao, "480");
});
