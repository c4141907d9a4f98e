#!/usr/bin/env node
// Gold marks the story's best answer in chapter 1, and just the day's best ones in chapter 3. This
// is a script because a page test can't read a color.
import { withBrowser } from "./support/browser.mjs";

// The letters of the badges that have any gold on them.
function goldLetters(chapter) {
  return `[...new Set([...document.querySelectorAll('${chapter} .initial')].filter((badge) => {
    const { backgroundColor, boxShadow } = getComputedStyle(badge);
    return (backgroundColor + boxShadow).includes('rgb(224, 160, 16)');
  }).map((badge) => badge.textContent))].sort().join('')`;
}

await withBrowser(async (openTab) => {
  const tab = await openTab("en-US");
  const days = { "65-55-72-92-40": "D", "95-55-72-92-40": "A", "65-55-72-72-40": "CD" };
  for (const [qualities, best] of Object.entries(days)) {
    await tab.visit(`/?day=q-279-40-30-0-40-120-300-600-${qualities}-q`);
    await tab.click("#guess button.primary");
    await tab.expect(`[${goldLetters("#guess")}, ${goldLetters("#replay")}]`, ["D", best]);
  }
});
