#!/usr/bin/env node
// Reads the colors of the shortlist from the built page. A page test can't see the color of text.
import assert from "node:assert/strict";
import { withTab } from "./chromium.mjs";

// Returns each listed case's worth, with the name of its color in style.css.
async function worthsAt(tab, address, ids) {
  const shortlists = JSON.stringify({ by_issue: [["repairs", { ids }]] });
  await tab.visit(address, 1280, 720, { shortlists });
  await tab.until(() => document.querySelector(".worth") !== null);
  return tab.run(() => {
    const probe = document.body.appendChild(document.createElement("span"));
    const nameOf = (color) => ["tenant", "faint", "fallen"].find((name) => {
      probe.style.color = `var(--${name})`;
      return getComputedStyle(probe).color === color;
    });
    return [...document.querySelectorAll(".worth")]
      .map((it) => `${it.innerText}: ${nameOf(getComputedStyle(it).color)}`);
  });
}

await withTab(process.env.SITE, async (tab) => {
  assert.deepEqual(await worthsAt(tab, "/?date=2024-10-02", ["gone", "abara", "yilmaz"]), [
    "Not in these reports: fallen",
    "Not on this issue: fallen",
    "Not yet decided on this date: fallen",
  ]);
  assert.deepEqual(await worthsAt(tab, "/?court=fenwick", ["okafor", "marsh", "harlow"]), [
    "Binding on notice: tenant",
    "Persuasive on damp: tenant",
    "Her court can’t follow it: fallen",
  ]);
  assert.deepEqual(await worthsAt(tab, "/?needs=damp", ["okafor", "novak"]), [
    "Not on a point that she needs: faint",
    "No longer supports her: fallen",
  ]);
});
