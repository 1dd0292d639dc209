// Reads the PDFs that Chromium prints, and no others. Places are in points from a page's top left.
import { inflateSync } from "node:zlib";

// Gives each page's `headings`, which are the scenes and shoot days that start on it, and its
// `texts` and `boxes`, in the order that they're drawn. A text is a stretch of one line, in one
// font, and a box is a rectangle that's filled.
export function readPages(pdf) {
  const objects = new Map([...pdf.matchAll(/(\d+) 0 obj\s*([^]*?)\nendobj/g)].map(([, id, body]) => [id, body]));
  const linked = (body, key) => objects.get(body.match(`/${key} (\\d+) 0 R`)[1]);
  const unpack = body => inflateSync(Buffer.from(body.match(/stream\n([^]*)\nendstream/)[1], "latin1")).toString();
  const outline = [...pdf.matchAll(/\/Title \((Sc [^)]+|Shoot day \d+)\)\s*\/Dest \[(\d+) 0 R \/XYZ \S+ (\S+)/g)];

  return [...objects].filter(([, body]) => /^<<\/Type \/Page\s/.test(body)).map(([id, page]) => {
    const [width, height] = page.match(/\/MediaBox \[0 0 (\S+) (\S+)\]/).slice(1).map(Number);
    const fonts = new Map([...page.matchAll(/(\/F\d+) (\d+) 0 R/g)]
      .map(([, name, font]) => [name, readLetters(unpack(linked(objects.get(font), "ToUnicode")))]));
    const headings = outline.filter(it => it[2] === id).map(([, title, , y]) => ({ title, y: height - y }));
    const marks = readMarks(unpack(linked(page, "Contents")), fonts, height);
    return { width, height, headings: headings.sort((a, b) => a.y - b.y), ...marks };
  });
}

// The letters that each of a font's glyphs stands for.
function readLetters(table) {
  const letters = new Map();
  const rows = table.split("endcodespacerange")[1].matchAll(/^<(\w+)> (?:<(\w+)> )?<(\w+)>$/gm);
  for (const [, first, last = first, hex] of rows) {
    const units = hex.match(/..../g).map(it => parseInt(it, 16));
    const [from, to] = [first, last].map(it => parseInt(it, 16));
    for (let glyph = from; glyph <= to; glyph++) {
      letters.set(glyph, String.fromCharCode(...units.with(-1, units.at(-1) + glyph - from)));
    }
  }

  return letters;
}

// Follows a page's drawing commands. Each text's place is the start of its baseline.
function readMarks(commands, fonts, height) {
  const times = ([a, b, c, d, e, f], [g, h, i, j, k, l]) =>
    [a * g + b * i, a * h + b * j, c * g + d * i, c * h + d * j, e * g + f * i + k, e * h + f * j + l];

  const [texts, boxes, saved] = [[], [], []];
  let [matrix, letters, size, path] = [[1, 0, 0, -1, 0, height]];
  for (const line of commands.split("\n")) {
    const words = line.split(" ");
    const command = words.pop();
    if (command === "q") saved.push(matrix);
    if (command === "Q") matrix = saved.pop();
    if (command === "cm") matrix = times(words.map(Number), matrix);
    if (command === "Tf") [letters, size] = [fonts.get(words[0]), Number(words[1])];
    if (command === "Tm") {
      const [scale, , , , x, y] = times(words.map(Number), matrix);
      texts.push({ text: "", x, y, size: size * scale });
    }

    if (command === "Tj") {
      texts.at(-1).text += words.at(-1).match(/\w{4}/g).map(glyph => letters.get(parseInt(glyph, 16))).join("");
    }

    if (command === "f" && path) {
      const [x, y, across, down] = path;
      const [[left, top], [right, bottom]] = [[x, y], [x + across, y + down]]
        .map(corner => times([1, 0, 0, 1, ...corner], matrix).slice(4));
      boxes.push({ left, top, right, bottom });
    }

    path = command === "re" ? words.map(Number) : null;
  }

  return { texts, boxes };
}
