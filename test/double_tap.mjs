#!/usr/bin/env node
// On a slow phone, the second half of a double tap on "Go straight to chapter 3" does nothing.
import { withBrowser } from "./support/browser.mjs";
import { openLateLink, slider, tap } from "./support/phone.mjs";

const firstIsBest = ".experiments button:last-child";

await withBrowser(async (openTab) => {
  for (const slowdown of [4, 10, 20]) {
    const phone = await openLateLink(openTab);
    const button = await phone.pointOn("#notice button");
    await phone.tell("Emulation.setCPUThrottlingRate", { rate: slowdown });
    await phone.play([...tap(0, button, 50), ...tap(250, button, 50)]);
    await phone.settle();
    await phone.tell("Emulation.setCPUThrottlingRate", { rate: 1 });
    await phone.expectSameDay();

    // Once the page has settled, a tap works.
    await phone.play(tap(0, await phone.pointOn(firstIsBest)));
    await phone.expectValue(slider("Ah Fei’s quality"), "95");
  }
});
