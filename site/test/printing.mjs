#!/usr/bin/env node
// Prints from the built page, and reads the sheets back. A page test has the print styles, but
// isn't split into sheets of paper.
import assert from "node:assert/strict";
import { withTab } from "./chromium.mjs";
import { sheetsOf } from "./pdf.mjs";

const letter = [8.5, 11], a4 = [8.27, 11.69];
const allMarked = "/?needs=withholding.notice.damp.spending";

// Paper breaks its lines in other places than the screen does.
const squeezed = (text) => text.replace(/\s/g, "");

const textOf = (tab, selector) => tab.run((it) => document.querySelector(it).innerText, selector);

async function openMemo(tab, address, window = [1280, 720]) {
  await tab.visit(address, ...window);
  await tab.click("Suggest cases");
  await tab.click("Write memo");
  await tab.until(() => document.querySelector(".memo:modal") !== null);
}

// Prints the open dialog, checks that the sheets have just `text` and that none is blank, and
// returns how many there are. `arrange` is applied to both before they're compared.
async function expectPrinted(tab, paper, text, arrange = (letters) => letters) {
  const sheets = sheetsOf(await tab.print(...paper)).map(squeezed);
  assert.equal(arrange(sheets.join("")), arrange(squeezed(text)));
  assert.ok(!sheets.includes(""), `a sheet is blank on ${paper.join(" by ")} paper`);
  return sheets.length;
}

// A report's chains are drawn after the rest of their sheet, so its letters come in another order.
const inAnyOrder = (letters) => [...letters].sort().join("");

// A last sheet is likeliest to be blank when the text only just fits without it. So this begins
// with short paper, and closes in on the height at which one sheet is enough.
async function expectPrintedAtAnyHeight(tab, width, text, arrange) {
  let short = 3, tall = 24;
  assert.ok(await expectPrinted(tab, [width, short], text, arrange) > 1);
  assert.equal(await expectPrinted(tab, [width, tall], text, arrange), 1);
  while (tall - short > 0.03) {
    const height = (short + tall) / 2;
    if (await expectPrinted(tab, [width, height], text, arrange) > 1) short = height;
    else tall = height;
  }
}

async function theMemoIsWhole(tab) {
  for (const address of [allMarked, "/"]) {
    for (const scrolled of [null, "html", ".memo pre"]) {
      await openMemo(tab, address);
      const memo = await textOf(tab, ".memo pre");
      assert.match(memo, /^MEMO: rent withheld over disrepair\n.*\nAGAINST THE TENANT\n/s);
      assert.match(memo, /“Whatever part of the rent was spent is owed at once.”$/);
      if (scrolled) await tab.run((it) => document.querySelector(it).scrollBy(0, 300), scrolled);
      for (const paper of [letter, a4]) await expectPrinted(tab, paper, `Your memo ${memo}`);
    }
  }
}

// The widest paper gets a laptop's layout, and the narrowest a phone's.
async function aMemoIsWholeOnAnyPaper(tab) {
  for (const [address, window, width] of [
    [allMarked, [360, 640], 8.5],
    ["/?issue=deposit&court=supreme&needs=wear.cleaning&facts=cleaning_clause", [1280, 720], 14],
    ["/?issue=eviction&date=2015-01-01", [1280, 720], 5.8],
  ]) {
    await openMemo(tab, address, window);
    const memo = await textOf(tab, ".memo pre");

    // This shows a message, which isn't for the paper.
    await tab.click("Copy");
    await tab.until(() => document.querySelector(".toast") !== null);
    await expectPrintedAtAnyHeight(tab, width, `Your memo ${memo}`);
  }
}

async function everyReportIsWhole(tab) {
  for (const issue of ["repairs", "deposit", "eviction"]) {
    await tab.visit(`/?issue=${issue}`, 1280, 720);
    const names = await tab.run(() =>
      [...document.querySelectorAll(".case h3")].map((it) => it.innerText)
    );
    assert.ok(names.length > 10);
    for (const name of names) {
      await tab.click(name);
      await tab.until((it) => document.querySelector(".report h2")?.innerText === it, name);
      await expectPrinted(tab, letter, await textOf(tab, ".report"), inAnyOrder);
      await tab.run(() => document.querySelector(".report .close").click());
    }
  }
}

async function otherDialogsAreWholeOnAnyPaper(tab) {
  for (const opener of ["Harlow v Brandt Estates", "How precedent works here"]) {
    await tab.visit("/", 1280, 720);
    await tab.click(opener);
    await tab.until(() => document.querySelector(":modal") !== null);
    await expectPrintedAtAnyHeight(tab, 8.5, await textOf(tab, ":modal"), inAnyOrder);
  }
}

await withTab(process.env.SITE, async (tab) => {
  for (const test of [
    theMemoIsWhole,
    aMemoIsWholeOnAnyPaper,
    everyReportIsWhole,
    otherDialogsAreWholeOnAnyPaper,
  ]) {
    await test(tab).catch((error) => {
      console.error(`${test.name}: ${error.message}`);
      process.exitCode = 1;
    });
  }
});
