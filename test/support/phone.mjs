// A touch screen of 390 by 800. A page test has no glide, no lasting zoom and no slow processor.
import { setTimeout as sleep } from "node:timers/promises";

const lateDay = "?day=m-279-40-30-900-900-900-900-900-65-55-72-92-40-m";
const counts = "[...document.querySelectorAll('.count > span')].map((count) => count.textContent)";
const thumbs = "[...document.querySelectorAll('[type=range]')].map((input) => input.value).join()";

export const slider = (label) => `[aria-label="${label}"]`;

// Opens the day on which all five answer at 23:00, and the moderator looks in.
export async function openLateLink(openTab) {
  const tab = await openTab("en-US");
  const screen = { width: 390, height: 800, deviceScaleFactor: 1, mobile: true };
  await tab.tell("Emulation.setDeviceMetricsOverride", screen);
  await tab.tell("Emulation.setTouchEmulationEnabled", { enabled: true, maxTouchPoints: 5 });
  await tab.visit(`/${lateDay}`);

  // Each step is a time in milliseconds, an event, and the [x, y] of each finger, or null for one
  // that it leaves out. A touchEnd that names no finger lifts them all.
  // They're sent and stamped by the clock, without waiting for the page to take the one before.
  // With a `start` in the past, the page hears of them late, as a slow one does.
  async function play(steps, start = Date.now()) {
    const replies = [];
    for (const [time, type, ...fingers] of steps) {
      await sleep(Math.max(start + time - Date.now(), 0));
      const touchPoints = fingers.flatMap((point, id) => (point ? { x: point[0], y: point[1], id } : []));
      const timestamp = (start + time) / 1000;
      replies.push(tab.tell("Input.dispatchTouchEvent", { type, touchPoints, timestamp }));
    }

    await Promise.all(replies);
  }

  // A point on the screen, `share` of the way across an element.
  const pointOn = (selector, share = 0.5) =>
    tab.run(`{
      const box = document.querySelector('${selector}').getBoundingClientRect();
      [box.x + box.width * ${share}, box.y + box.height / 2];
    }`);

  // Waits until the page has neither moved nor been busy for a quarter of a second.
  const settle = () =>
    tab.tell("Runtime.evaluate", {
      awaitPromise: true,
      expression: `(async () => {
        for (let frames = 0, last; frames < 15; frames++) {
          await new Promise(requestAnimationFrame);
          const place = [visualViewport.pageLeft, visualViewport.pageTop, visualViewport.scale] + "";
          if (place !== last) [frames, last] = [0, place];
        }
      })()`,
    });

  return {
    ...tab,
    play,
    pointOn,
    settle,

    // From here on, `expectSameDay` also fails for a change that was undone again.
    async goToChapter3() {
      await play(tap(0, await pointOn("#notice button")));
      await tab.expect(`${counts}.length`, 3);
      await sleep(1000);
      await tab.run(`new MutationObserver(() => (window.hasChanged = true))
        .observe(document.querySelector('main'), { subtree: true, characterData: true })`);
    },

    async scrollTo(selector) {
      await tab.run(`document.querySelector('${selector}').scrollIntoView({ block: 'center' })`);
      await settle();
    },

    async expectSameDay() {
      await settle();
      await tab.expect(`[location.search, ${counts}, ${thumbs}, !!window.hasChanged]`, [
        lateDay,
        ["60 of 60", "47 of 60", "8 of 60"],
        "0,65,55,72,92,40,900,900,900,900,900,40,30,309",
        false,
      ]);
    },

    expectValue: (selector, value) =>
      tab.expect(`document.querySelector('${selector}').value`, value),
  };
}

export const tap = (time, point, length = 80) => [
  [time, "touchStart", point],
  [time + length, "touchEnd"],
];

// Moves each finger, given as [x, y, dx, dy], in equal steps that are 16 ms apart.
export const moves = (time, count, ...fingers) =>
  Array.from({ length: count }, (_, step) => [
    time + 16 * (step + 1),
    "touchMove",
    ...fingers.map(([x, y, dx, dy]) => [x + (dx * (step + 1)) / count, y + (dy * (step + 1)) / count]),
  ]);
