#!/usr/bin/env node
// Prints the built page to PDF, and reads each page back. A page test can't, since its printout
// isn't split into sheets of paper.
import assert from "node:assert/strict";
import { withPage } from "./support/chromium.mjs";
import { readPages } from "./support/pdf.mjs";

setTimeout(() => assert.fail("printing took over five minutes"), 300_000).unref();

// The sample is only stored once it has been changed.
async function readSample(page) {
  await page.run(() => document.querySelector("[aria-label='Remove cue 8']").click());
  await page.run(() => document.querySelector("[aria-label=Undo]").click());
  const key = await page.run(() => Object.keys(localStorage).find(key => key.endsWith("/episode")));
  return { key, sample: JSON.parse(await page.run(key => localStorage[key], key)) };
}

// The added cues are a frame each, end to end, in the sample's first silence.
function withCues(sample, count, details) {
  const episode = structuredClone(sample);
  Object.assign(episode.details, details);
  for (let start = 87_120; start < 87_120 + count; start++) {
    const cue = { composition_id: 3, usage: "logo", span: { start, end: start + 1 } };
    episode.cues.push([episode.next_id++, cue]);
  }

  return episode;
}

async function print(page, key, episode) {
  await page.run((key, text) => {
    localStorage[key] = text;
    window.isOld = true;
  }, key, JSON.stringify(episode));
  await page.send("Page.reload");
  await page.until(() => !window.isOld && document.querySelector(".sheet") !== null);
  const { data } = await page.send("Page.printToPDF", { preferCSSPageSize: true });
  return readPages(Buffer.from(data, "base64"));
}

// A line break takes the place of a space, and a font may join two letters.
const squeeze = text => text.normalize("NFKC").replaceAll(" ", "");
const textOf = runs => squeeze(runs.map(run => run.text).join(""));

// Whether `words` are all that's on one side of some line across the page, which no text crosses.
function standsApart(runs, side, words) {
  return runs.some(({ top, bottom }) => {
    const line = side === "above" ? bottom : top;
    const beyond = runs.filter(run => (side === "above" ? run.bottom >= line : run.top <= line));
    return textOf(beyond) === squeeze(words) && !runs.some(run => run.bottom < line && line < run.top);
  });
}

function expectNamed(pages, head) {
  for (const [index, runs] of pages.entries()) {
    const place = `Page ${index + 1} of ${pages.length}`;
    assert(standsApart(runs, "above", head), `${place} isn't headed: ${head}`);
    assert(standsApart(runs, "below", place), `${place} doesn't give its place`);
  }
}

await withPage(process.env.SITE, async page => {
  const { key, sample } = await readSample(page);

  const pages = await print(page, key, withCues(sample, 62, { title: `Zoë's "Big" Jam` }));
  assert(pages.length > 5);
  expectNamed(pages, `Zoë's "Big" Jam · Otter & Pickle · Episode 107 Draft: 2 cues queried`);
});
