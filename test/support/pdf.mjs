// Reads the text in a PDF that Chromium wrote. It knows only the few operators that Chromium uses.
import { inflateSync } from "node:zlib";

// Returns each page's runs of text, as { text, top, bottom }, in points up from the page's foot.
export function readPages(bytes) {
  const file = bytes.toString("latin1");
  const object = id => {
    const start = file.indexOf(`\n${id} 0 obj`);
    return file.slice(start, file.indexOf("\nendobj", start));
  };
  const stream = id => {
    const packed = object(id).match(/stream\n(.*)\nendstream/s)[1];
    return inflateSync(Buffer.from(packed, "latin1")).toString("latin1");
  };

  return [...file.matchAll(/\n(\d+) 0 obj\n<<\/Type \/Page\n/g)].map(([, id]) => {
    const fonts = {};
    for (const [, name, font] of object(id).matchAll(/(\/F\d+) (\d+) 0 R/g)) {
      fonts[name] = readGlyphs(stream(object(font).match(/\/ToUnicode (\d+)/)[1]));
    }

    return readRuns(stream(object(id).match(/\/Contents (\d+)/)[1]), fonts);
  });
}

// Returns the text that each of a font's glyphs stands for.
function readGlyphs(map) {
  const glyphs = [];
  const entries = map.split("endcodespacerange")[1];
  for (const [, first, last = first, hex] of entries.matchAll(/^<(\w+)> (?:<(\w+)> )?<(\w+)>$/gm)) {
    const [unit, ...rest] = hex.match(/..../g).map(digits => parseInt(digits, 16));
    for (let step = 0; step <= parseInt(last, 16) - parseInt(first, 16); step++) {
      glyphs[parseInt(first, 16) + step] = String.fromCharCode(unit + step, ...rest);
    }
  }

  return glyphs;
}

function readRuns(content, fonts) {
  const runs = [], saved = [];
  let height = (x, y) => y, operands = [], glyphs, size;
  for (const word of content.split(/\s+/)) {
    if (word === "q") saved.push(height);
    if (word === "Q") height = saved.pop();
    if (word === "cm") {
      const [a, b, c, d, e, f] = operands.slice(-6).map(Number), outer = height;
      height = (x, y) => outer(a * x + c * y + e, b * x + d * y + f);
    }
    if (word === "Tf") [glyphs, size] = [fonts[operands.at(-2)], Number(operands.at(-1))];
    if (word === "Tm") {
      const [x, y] = operands.slice(-2).map(Number);
      runs.push({ text: "", top: height(x, y - 0.8 * size), bottom: height(x, y + 0.2 * size) });
    }
    if (word === "Tj") {
      for (const digits of operands.at(-1).match(/\w{4}/g)) runs.at(-1).text += glyphs[parseInt(digits, 16)];
    }
    operands.push(word);
  }

  return runs;
}
