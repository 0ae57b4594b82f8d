// Reads the text of a PDF that Chromium printed. It knows only as much of the format as that takes.
import { inflateSync } from "node:zlib";

// Returns the text of each sheet, in the order that it was drawn. A line that's cut in two by the
// edge of a sheet is on both.
export function sheetsOf(pdf) {
  const objects = new Map();
  for (const [, id, body] of pdf.toString("latin1").matchAll(/^(\d+) 0 obj\n(.*?)\nendobj$/gms)) {
    objects.set(id, body);
  }

  const stream = (id) => {
    const [, packed] = objects.get(id).match(/stream\n(.*)\nendstream/s);
    return packed && inflateSync(Buffer.from(packed, "latin1")).toString("latin1");
  };

  return [...objects.values()].filter((body) => /\/Type \/Page\b/.test(body)).map((sheet) => {
    let text = "", letters;
    const drawing = stream(sheet.match(/\/Contents (\d+)/)[1]);
    for (const [, font, glyphs] of drawing.matchAll(/\/F(\d+) [\d.]+ Tf|<([0-9A-F]+)> Tj/g)) {
      if (font) letters = lettersOf(stream(objects.get(font).match(/\/ToUnicode (\d+)/)[1]));
      else text += numbers(glyphs).map((glyph) => letters.get(glyph)).join("");
    }

    // This spells out ligatures, such as the one for "fi".
    return text.normalize("NFKC");
  });
}

// A font's table of which letters each glyph stands for.
function lettersOf(table) {
  const letters = new Map();
  const rows = table.slice(table.indexOf("endcodespacerange"));
  for (const [, first, last, codes] of rows.matchAll(/^<(\w+)> (?:<(\w+)> )?<(\w+)>$/gm)) {
    const [start, end] = numbers(first + (last ?? first));
    for (let step = 0; start + step <= end; step++) {
      letters.set(start + step, String.fromCharCode(...numbers(codes).map((code) => code + step)));
    }
  }

  return letters;
}

function numbers(hex) {
  return hex.match(/..../g).map((digits) => parseInt(digits, 16));
}
