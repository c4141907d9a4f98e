#!/usr/bin/env node
// The built site as a static host serves it. A page test's server is cleverer than that.
import { ok } from "node:assert";
import { readdir } from "node:fs/promises";
import { withBrowser } from "./support/browser.mjs";

// A script can't import site/src/helpers.tests, where this is `long_queue_numbers`.
const sharedDay = "279-40-200-0-10-20-40-30";
const [english, chinese] = ["The First Answer Wins", "先答者胜"];

const heading = "document.querySelector('h1').textContent";
const counts = "[...document.querySelectorAll('.count b')].map((count) => count.textContent)";
const day = "new URLSearchParams(location.search).get('day')";

// Every document that the build writes opens the page by its own name. It keeps that name, since
// some hosts have nothing at /.
async function checkDocuments(openTab) {
  const documents = (await readdir(process.env.SITE)).filter((name) => name.endsWith(".html"));
  ok(documents.includes("index.html"));
  for (const path of ["/", ...documents.map((name) => `/${name}`)]) {
    const tab = await openTab("en-US");
    await tab.visit(`${path}?day=${sharedDay}&lang=zh`);
    await tab.expect(heading, chinese);
    await tab.click("#guess button.primary");
    await tab.expect(counts, ["180", "692", "485"]);
    await tab.click("header a[lang]");
    await tab.expect(heading, english);
    await tab.click(".settings button");
    await tab.expect(`[location.pathname, ${day}]`, [path, "280-40-200-0-10-20-40-30"]);
  }
}

// The host sends everyone the English document. The history counts the blank tab too.
async function checkLanguages(openTab) {
  const shown = `[document.title, ${heading}, ${day}, !!document.querySelector('#notice'), history.length]`;
  for (const languages of ["zh-CN", "zh-TW,en"]) {
    for (const text of [sharedDay, "279", ""]) {
      const tab = await openTab(languages);
      await tab.visit(`/?day=${text}`);
      await tab.expect(shown, [chinese, chinese, text, true, 2]);
      await tab.click("header a[lang]");
      for (let reloads = 0; reloads < 3; reloads++) {
        if (reloads > 0) await tab.reload();
        await tab.expect(shown, [english, english, text, true, 2]);
      }

      await tab.visit("/");
      await tab.expect(shown, [chinese, chinese, null, false, 3]);
    }
  }

  for (const languages of ["en-US", "en-US,zh-CN", "ja,zh"]) {
    const tab = await openTab(languages);
    await tab.visit("/");
    await tab.expect(`[${heading}, location.search]`, [english, ""]);
    await tab.click("header a[lang]");
    await tab.expect(heading, chinese);
    await tab.visit("/");
    await tab.expect(heading, chinese);
  }
}

async function checkChineseFile(openTab) {
  for (const languages of ["zh-CN", "en-US"]) {
    const tab = await openTab(languages);
    for (const text of [null, sharedDay, null]) {
      await tab.visit(text ? `/index.zh.html?day=${text}` : "/index.zh.html");
      await tab.expect(`[${heading}, ${day}]`, [chinese, text]);
      await tab.click("header a[lang]");
      await tab.expect(heading, english);
      await tab.reload();
      await tab.expect(`[${heading}, ${day}]`, [english, text]);
    }

    // The link's own address is for English, even when the browser loads it from this page.
    await tab.visit("/index.zh.html");
    await tab.run("window.isOld = true, location.href = document.querySelector('header a[lang]')");
    await tab.expect(`[${heading}, !!window.isOld]`, [english, false]);
  }
}

// README.md's rule for the language, at every address and whatever was chosen on an earlier visit.
// Each visit keeps its path and its day, and is one step of the history.
async function checkEveryOpening(openTab) {
  const shown = `[${heading}, location.pathname, ${day}, history.length]`;
  for (const languages of ["zh-CN", "en-US"]) {
    for (const earlier of ["en", "zh"]) {
      const tab = await openTab(languages);
      let steps = 1;
      for (const path of ["/", "/index.html", "/index.zh.html"]) {
        for (const lang of [null, "en", "zh"]) {
          await tab.visit(`/?lang=${earlier}`);
          await tab.expect(heading, earlier === "zh" ? chinese : english);
          await tab.visit(`${path}?day=${sharedDay}${lang ? `&lang=${lang}` : ""}`);
          const isForChinese = path === "/index.zh.html" || languages === "zh-CN";
          const wanted = lang ?? (isForChinese ? "zh" : earlier);
          steps += 2;
          await tab.expect(shown, [wanted === "zh" ? chinese : english, path, sharedDay, steps]);
        }
      }
    }
  }
}

await withBrowser(async (openTab) => {
  await checkDocuments(openTab);
  await checkLanguages(openTab);
  await checkEveryOpening(openTab);
  await checkChineseFile(openTab);
});
