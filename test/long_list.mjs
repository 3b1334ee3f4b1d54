#!/usr/bin/env node
// Imports lists of a thousand rows into the built page, gives every composition a late credit, and
// times each step.
import assert from "node:assert/strict";
import { withPage } from "./support/chromium.mjs";

setTimeout(() => assert.fail("importing took over five minutes"), 300_000).unref();

// The page should take a few seconds. This leaves room for a slow, busy machine.
const secondsAllowed = 20;

function timecode(frame) {
  const parts = [1, Math.floor(frame / 1440), Math.floor(frame / 24) % 60, frame % 24];
  return parts.map(part => String(part).padStart(2, "0")).join(":");
}

const times = (start, length) => `${timecode(start)},${timecode(start + length)}`;
const listOf = (count, rowsAt) => Array.from({ length: count }, (_, index) => rowsAt(index)).flat();
const credits = ["Composer,Ada,50", "Lyricist,Bo,50", "Publisher,Acme,50", "Publisher,Dig,50"];

const lists = [
  {
    name: "250 cues with their credits",
    rows: listOf(250, n => credits.map(credit => `Piece ${n},${times(120 * n, 100)},${credit}`)),
    lastEnd: "01:20:49:04",
    expected: { compositions: 250, music: "(25,000 frames) in 250 cues" },
  },
  {
    name: "1,000 titles with shared credits",
    rows: listOf(1000, n => `Piece ${n},${times(30 * n, 25)}`),
    lastEnd: "01:20:49:19",
    expected: { compositions: 1000, music: "(25,000 frames) in 1,000 cues" },
  },
  {
    name: "1,000 clips that join",
    rows: listOf(1000, n => `Piece,${times(25 * (999 - n), 25)}`),
    lastEnd: "01:17:21:16",
    expected: { compositions: 1, music: "(25,000 frames) in 1 cue" },
  },
];

const click = (page, words) =>
  page.run(words => {
    [...document.querySelectorAll("button")].findLast(it => it.textContent.trim() === words).click();
  }, words);

const type = (page, label, text) =>
  page.run((label, text) => {
    const field = [...document.querySelectorAll("dialog :is(input, textarea)")]
      .find(it => (it.ariaLabel ?? it.labels[0]?.textContent.trim()) === label);
    field.value = text;
    field.dispatchEvent(new Event("input", { bubbles: true }));
  }, label, text);

// Asking for a height makes the browser lay the page out, so that's timed too.
const appears = (page, selector) =>
  page.until(selector => document.querySelector(selector)?.offsetHeight >= 0, selector);

async function timed(what, step) {
  const began = performance.now();
  await step();
  const seconds = (performance.now() - began) / 1000;
  console.log(`${what}: ${seconds.toFixed(1)} s`);
  assert(seconds < secondsAllowed, `${what} is too slow`);
}

async function beginEpisode(page) {
  await click(page, "Begin your own");
  await appears(page, "dialog");
  await type(page, "Episode title", "Pilot");
  await type(page, "End of picture", "01:22:00:00");
  await page.run(() => document.querySelector("dialog [type=checkbox]:checked")?.click());
  await click(page, "Begin episode");
  await appears(page, "body:not(:has(dialog))");
}

async function giveSharedCredits(page) {
  await click(page, "Give shared credits");
  await appears(page, ".credit");
  await type(page, "Name of writer 1", "Ada");
  await type(page, "Name of publisher 1", "Acme");
  await click(page, "Save credits");
  await appears(page, "dialog:not(:has(#import-errors)) #import-stamp");
}

async function creditAll(page, name) {
  await click(page, "Compositions");
  await appears(page, "#compositions");
  await timed(`${name}, late credit's form`, async () => {
    await click(page, "Add a credit");
    await appears(page, "#credited");
  });
  await timed(`${name}, late credit's shares`, async () => {
    await type(page, "Name of new credit", "Zed");
    await type(page, "Share of new credit", "10");
    await page.run(() => document.querySelector("#credited thead input").click());
    await appears(page, "#credited td:last-child .credits");
  });
  await timed(`${name}, late credit's next keystroke`, async () => {
    await type(page, "Share of new credit", "10.5");
    await page.until(() => document.querySelector("#credited").innerText.includes("10.50%"));
  });
  await timed(`${name}, late credit saved`, async () => {
    await click(page, "Save credit");
    await appears(page, "body:not(:has(dialog))");
  });
}

const countCredited = page =>
  page.run(() => document.querySelector("#compositions").textContent.split("Zed Composer 10.50%").length - 1);

const readSheet = page =>
  page.run(() => ({
    stamp: document.querySelector(".stamp").textContent,
    compositions: document.querySelectorAll("#sheet-totals .piece").length,
    music: document.querySelector(".grand-total").textContent.match(/\(.*/)[0],
  }));

for (const { name, rows, lastEnd, expected } of lists) {
  await withPage(process.env.SITE, async page => {
    await beginEpisode(page);
    await click(page, "Import a cue list");
    await appears(page, "textarea");
    await timed(`${name}, preview`, async () => {
      await type(page, "Cue list", ["Composition,Start,End,Role,Name,Share %", ...rows].join("\n"));
      await appears(page, "#import-stamp");
    });

    if (await page.run(() => document.querySelector("#import-errors") !== null)) {
      await timed(`${name}, credits`, () => giveSharedCredits(page));
    }

    // The preview only draws the rows that are in view, so the last has to be within reach.
    await page.until(end => {
      const cues = document.querySelector("#import-cues");
      cues.scrollTop = cues.scrollHeight;
      return cues.textContent.includes(end);
    }, lastEnd);

    await timed(`${name}, import`, async () => {
      await click(page, "Import");
      await appears(page, "body:not(:has(dialog)) .clip");
    });
    assert.deepEqual(await readSheet(page), { stamp: "All cues confirmed", ...expected });

    await page.run(() => void (window.isOld = true));
    await timed(`${name}, reload`, async () => {
      await page.send("Page.reload");
      await page.until(() => !window.isOld && document.querySelector(".sheet") !== null);
    });
    assert.deepEqual(await readSheet(page), { stamp: "All cues confirmed", ...expected });

    await creditAll(page, name);
    assert.equal(await countCredited(page), expected.compositions);
  });
}
