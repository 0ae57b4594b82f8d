#!/usr/bin/env node
// Prints from the built page, and reads the sheets back. A page test has the print styles, but
// isn't split into sheets of paper.
import assert from "node:assert/strict";
import { withTab } from "./chromium.mjs";
import { sheetsOf } from "./pdf.mjs";

const letter = [8.5, 11], a4 = [8.27, 11.69];
const allMarked = "/?needs=withholding.notice.damp.spending";

// Paper breaks its lines in other places than the screen does.
const squeezed = (text) => text.replace(/\s/g, "");

const textOf = (tab, selector) => tab.run((it) => document.querySelector(it).innerText, selector);

async function openMemo(tab, address, window = [1280, 720]) {
  await tab.visit(address, ...window);
  await tab.click("Suggest cases");
  await tab.click("Write memo");
  await tab.until(() => document.querySelector(".memo:modal") !== null);
}

// The sheets have to hold just this text, and none of them may be blank.
async function expectPrinted(tab, paper, text) {
  const sheets = sheetsOf(await tab.print(...paper)).map(squeezed);
  assert.equal(sheets.join(""), squeezed(text), `the text differs on ${paper.join(" by ")} paper`);
  assert.ok(!sheets.includes(""), `a sheet is blank on ${paper.join(" by ")} paper`);
}

async function theMemoIsWhole(tab) {
  for (const address of [allMarked, "/"]) {
    for (const scrolled of [null, "html", ".memo pre"]) {
      await openMemo(tab, address);
      const memo = await textOf(tab, ".memo pre");
      assert.match(memo, /^MEMO: rent withheld over disrepair\n.*\nAGAINST THE TENANT\n/s);
      assert.match(memo, /“Whatever part of the rent was spent is owed at once.”$/);
      if (scrolled) await tab.run((it) => document.querySelector(it).scrollBy(0, 300), scrolled);
      for (const paper of [letter, a4]) await expectPrinted(tab, paper, `Your memo ${memo}`);
    }
  }
}

await withTab(process.env.SITE, async (tab) => {
  for (const test of [theMemoIsWhole]) {
    await test(tab).catch((error) => {
      console.error(`${test.name}: ${error.message}`);
      process.exitCode = 1;
    });
  }
});
