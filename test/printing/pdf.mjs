// Reads where the text is in one of Chromium's PDFs. It knows only as much of the format as they use.
import { inflateSync } from "node:zlib";

const references = text => [...text.matchAll(/(\d+) 0 R/g)].map(found => found[1]);
const codes = hex => hex.match(/..../g).map(code => parseInt(code, 16));

function stream(object) {
  const bytes = Buffer.from(object.slice(object.indexOf("stream\n") + 7), "latin1");
  return inflateSync(bytes).toString("latin1");
}

// The letters that each of a font's glyphs stands for.
function letters(table) {
  const found = new Map();
  for (const [, first, last, text] of table.matchAll(/^<(\w+)>(?: <(\w+)>)? <(\w+)>$/gm)) {
    const start = parseInt(first, 16);
    for (let glyph = start; glyph <= parseInt(last ?? first, 16); glyph++) {
      found.set(glyph, String.fromCharCode(...codes(text).map(code => code + glyph - start)));
    }
  }

  return found;
}

const place = ([a, b, c, d, e, f], x, y) => [a * x + c * y + e, b * x + d * y + f];

function within(outer, [a, b, c, d, e, f]) {
  const turning = [...outer.slice(0, 4), 0, 0];
  return [...place(turning, a, b), ...place(turning, c, d), ...place(outer, e, f)];
}

// Each piece of text on a sheet, with where it starts, in points from the bottom left.
function pieces(drawing, fonts) {
  const found = [], saved = [];
  let matrix = [1, 0, 0, 1, 0, 0], font;
  for (const line of drawing.split("\n")) {
    const words = line.split(" "), numbers = words.map(Number), operator = words.at(-1);
    if (operator === "q") saved.push(matrix);
    if (operator === "Q") matrix = saved.pop();
    if (operator === "cm") matrix = within(matrix, numbers);
    if (operator === "Tf") font = fonts.get(words[0]);
    if (operator === "Tm") found.push({ at: place(matrix, numbers[4], numbers[5]), text: "" });
    if (operator === "Tj") found.at(-1).text += codes(words.at(-2).slice(1)).map(it => font.get(it)).join("");
  }

  return found;
}

// A word in another font may sit a little above or below the rest of its line.
function linesOf(found) {
  const lines = [];
  for (const piece of found.toSorted((one, other) => other.at[1] - one.at[1])) {
    if (lines.length === 0 || lines.at(-1)[0].at[1] - piece.at[1] > 2) lines.push([]);
    lines.at(-1).push(piece);
  }

  return lines.map(line => ({
    height: line[0].at[1],
    text: line.toSorted((one, other) => one.at[0] - other.at[0]).map(it => it.text).join(" ").normalize("NFKC"),
  }));
}

// The lines of text, as someone would meet them going down each sheet. `height` is the baseline's.
export function printedLines(pdf) {
  const objects = new Map([...pdf.toString("latin1").matchAll(/(\d+) 0 obj\n(.*?)\nendobj/gs)].map(it => it.slice(1)));
  const linked = (object, key) => objects.get(object.match(`/${key} (\\d+) 0 R`)[1]);
  const sheetsIn = node => node.includes("/Kids")
    ? references(node.match(/\/Kids \[.*?\]/s)[0]).flatMap(id => sheetsIn(objects.get(id)))
    : [node];

  const fonts = new Map();
  for (const [id, object] of objects) {
    if (object.includes("/ToUnicode")) fonts.set(`/F${id}`, letters(stream(linked(object, "ToUnicode"))));
  }

  const catalog = [...objects.values()].find(object => object.includes("/Type /Catalog"));
  return sheetsIn(linked(catalog, "Pages")).flatMap((page, sheet) =>
    linesOf(pieces(stream(linked(page, "Contents")), fonts)).map(line => ({ sheet, ...line })));
}
