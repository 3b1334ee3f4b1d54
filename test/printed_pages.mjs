#!/usr/bin/env node
// Prints the built page to PDF, and reads each page back. A page test can't, since its printout
// isn't split into sheets of paper.
import assert from "node:assert/strict";
import { withPage } from "./support/chromium.mjs";
import { readPages } from "./support/pdf.mjs";

setTimeout(() => assert.fail("printing took over five minutes"), 300_000).unref();

const letter = { paperWidth: 8.5, paperHeight: 11 }, a4 = { paperWidth: 8.27, paperHeight: 11.69 };

// The sample is only stored once it has been changed.
async function readSample(page) {
  await page.run(() => document.querySelector("[aria-label='Remove cue 8']").click());
  await page.run(() => document.querySelector("[aria-label=Undo]").click());
  const key = await page.run(() => Object.keys(localStorage).find(key => key.endsWith("/episode")));
  return { key, sample: JSON.parse(await page.run(key => localStorage[key], key)) };
}

// The added cues are a frame each, end to end, in the sample's first silence.
function withCues(sample, count, details) {
  const episode = structuredClone(sample);
  Object.assign(episode.details, details);
  for (let start = 87_120; start < 87_120 + count; start++) {
    const cue = { composition_id: 3, usage: "logo", span: { start, end: start + 1 } };
    episode.cues.push([episode.next_id++, cue]);
  }

  return episode;
}

async function print(page, key, episode, paper = letter) {
  await page.run((key, text) => {
    localStorage[key] = text;
    window.isOld = true;
  }, key, JSON.stringify(episode));
  await page.send("Page.reload");
  await page.until(() => !window.isOld && document.querySelector(".sheet") !== null);

  // The page has been open since some earlier day.
  await page.run(() => void (Date.now = () => new Date(2031, 2, 4, 23, 30).getTime()));
  const { data } = await page.send("Page.printToPDF", { ...paper, landscape: true });
  return readPages(Buffer.from(data, "base64"));
}

// A line break takes the place of a space, and a font may join two letters.
const squeeze = text => text.normalize("NFKC").replaceAll(" ", "");
const textOf = runs => squeeze(runs.map(run => run.text).join(""));

// Whether `words` are all that's on one side of some line across the page, which no text crosses.
function standsApart(runs, side, words) {
  return runs.some(({ top, bottom }) => {
    const line = side === "above" ? bottom : top;
    const beyond = runs.filter(run => (side === "above" ? run.bottom >= line : run.top <= line));
    return textOf(beyond) === squeeze(words) && !runs.some(run => run.bottom < line && line < run.top);
  });
}

function expectNamed(pages, head) {
  for (const [index, runs] of pages.entries()) {
    const place = `Page ${index + 1} of ${pages.length}`;
    assert(standsApart(runs, "above", head), `${place} isn't headed: ${head}`);
    assert(standsApart(runs, "below", place), `${place} doesn't give its place`);
  }

  assert(textOf(pages[0]).includes(squeeze("March 4, 2031")), "the first page has no date");
}

const confirmed = ([id, { query, ...cue }]) => [id, cue];

// Each stamp, with a change to the cues that earns it.
const stamps = {
  "Draft: no cues": () => [],
  "Draft: 2 cues queried, 2 doubled": cues => [...cues, [0, cues[0][1]]],
  "All cues confirmed": cues => cues.map(confirmed),
};

const longTitle = "The Very Long Goodbye, and What Came After ".repeat(18).trim();
const names = [
  [{ title: "Pilot", series: "", number: "" }, "Pilot"],
  [{ title: `“Ça” \\26 </b>"; }`, series: "", number: "0107" }, `“Ça” \\26 </b>"; } · Episode 0107`],
  [{ title: longTitle, series: "Żółw", number: "" }, `${longTitle} · Żółw`],
  [{ title: "W".repeat(200) }, `${"W".repeat(200)} · Otter & Pickle · Episode 107`],
];

const credit = (name, role, society, share) => ({ name, role, society, share });
const lament = {
  title: "Sneaky Lament Reveal",
  writers: {
    credits: [credit("Marisol Vega-Hernández", "composer", "ASCAP", 66.67), credit("Theo Okafor", "lyricist", "BMI", 33.33)],
  },
  publishers: {
    credits: [
      credit("Riverbank Animation Music Publishing LLC", "publisher", "ASCAP", 66.67),
      credit("Brine Songs", "publisher", "BMI", 33.33),
    ],
  },
};

// An episode of 22 minutes, with a cue of 10 seconds every 15.
function withLaments(sample) {
  const cues = Array.from({ length: 70 }, (_, index) => {
    const start = 86_400 + 360 * index;
    return [index + 2, { composition_id: 1, usage: "visual_vocal", span: { start, end: start + 240 } }];
  });
  const picture = { start: 86_400, end: 86_400 + 22 * 1440 };
  return { ...sample, picture, compositions: [[1, lament]], cues, recuts: [], next_id: 72 };
}

function expectWideCredits(pages) {
  const runs = pages.flat(), text = textOf(runs);
  const twoDigits = number => String(number).padStart(2, "0");
  const time = seconds => `01:${twoDigits(Math.floor(seconds / 60))}:${twoDigits(seconds % 60)}:00`;
  for (let index = 0; index < 70; index++) {
    const row = [
      `${index + 1} Sneaky Lament Reveal VV ${time(15 * index)} ${time(15 * index + 10)} 00:00:10:00 240 frames`,
      "Marisol Vega-Hernández Composer, ASCAP 66.67% Theo Okafor Lyricist, BMI 33.33%",
      "Riverbank Animation Music Publishing LLC Publisher, ASCAP 66.67% Brine Songs Publisher, BMI 33.33%",
    ];
    assert(text.includes(squeeze(row.join(""))), `cue ${index + 1} isn't whole`);
  }

  // A run is never more than a line. Chromium would shrink the type of a sheet that was too wide.
  for (const [words, points] of [["Marisol Vega-Hernández", 10.2], ["Theo Okafor", 10.2], ["Lyricist, BMI", 8.16]]) {
    const lines = runs.filter(run => run.text === words);
    assert.equal(lines.length, 70, `${words} isn't on one line`);
    assert(lines.every(run => run.top - run.bottom > points - 0.01), `${words} is in smaller type`);
  }
}

await withPage(process.env.SITE, async page => {
  const { key, sample } = await readSample(page);

  const pages = await print(page, key, withCues(sample, 62, { title: `Zoë's "Big" Jam` }));
  assert(pages.length > 5);
  expectNamed(pages, `Zoë's "Big" Jam · Otter & Pickle · Episode 107 Draft: 2 cues queried`);

  for (const paper of [letter, a4]) expectWideCredits(await print(page, key, withLaments(sample), paper));

  // Each sheet is longer than the last, so the pages break in different places.
  let added = 0;
  for (const [stamp, change] of Object.entries(stamps)) {
    for (const [details, name] of names) {
      for (const paper of [letter, a4]) {
        const episode = withCues(sample, added++, details);
        episode.cues = change(episode.cues);
        const pages = await print(page, key, episode, paper);
        expectNamed(pages, `${name} ${stamp}`);

        const lengths = pages.flat().filter(run => /^[\d,]+ frames?$/.test(run.text));
        assert.equal(lengths.length, episode.cues.length, "a row was lost or repeated");
      }
    }
  }

  // The page's own button prints at once, so the date has to be there already.
  await page.run(() => [...document.querySelectorAll("[role=tab]")].at(-1).click());
  await page.run(() => {
    Date.now = () => new Date(2031, 2, 5).getTime();
    window.onbeforeprint = () => (window.printed = document.querySelector(".sheet").textContent);
    [...document.querySelectorAll("button")].find(it => it.textContent.startsWith("Print or")).click();
  });
  await page.until(() => window.printed !== undefined);
  assert.match(await page.run(() => window.printed), /March 5, 2031/);
});
