#!/usr/bin/env node
// Checks the marks as the browser paints them, with the style sheet. A page test can take a picture
// but can't read one, so this has `stet eval` take it, and reads the pixels here.
import { execFileSync } from "node:child_process";
import { readFileSync, rmSync } from "node:fs";
import { inflateSync } from "node:zlib";

const pixelRatio = 2;

// Returns a function that gives the red, green and blue at a point of the block, in millimeters.
function pictureAfter(setup, [blockWidth, blockHeight] = [160, 100]) {
  const file = "tmp/screenshots/pixels.png";
  rmSync(file, { force: true });
  const steps = `tab = open_tab("/"); ${setup};
    tab.resize(1400, 900, pixel_ratio: ${pixelRatio}); tab.screenshot("pixels");
    tab.bounding_box(css("#drawing .block"))`.replaceAll("\n", "");
  const printed = execFileSync("stet", ["eval", "site/src/app.stet", "--for", "5m", steps]).toString();
  const box = printed.match(/BoundingBox \{ x: ([\d.]+), y: ([\d.]+), width: ([\d.]+)/);
  if (!box) throw new Error(`The page wasn't drawn:\n${printed}`);
  const [left, top, width] = box.slice(1).map((pixels) => pixels * pixelRatio);
  const rows = rowsOf(readFileSync(file));
  return ([x, y]) => {
    const column = Math.floor(left + (x * width) / blockWidth);
    return [...rows[Math.floor(top + ((blockHeight - y) * width) / blockWidth)].subarray(3 * column, 3 * column + 3)];
  };
}

const choose = (example) => `tab.click("Examples"); tab.click("${example}")`;
const allow = (area) => `tab.type("Leave up to, mm²", "${area}"); tab.press("enter")`;
const load = (text) =>
  `tab.click("Part as text"); tab.type("Text of the part", ${JSON.stringify(text)}); tab.click("Load")`;

// Decodes the one sort of PNG that Chromium writes.
function rowsOf(png) {
  if (png[24] !== 8 || png[25] !== 2 || png[28] !== 0) throw new Error("The PNG isn't plain RGB.");
  const chunks = [];
  for (let at = 8; at < png.length; at += png.readUInt32BE(at) + 12) {
    const body = png.subarray(at + 8, at + 8 + png.readUInt32BE(at));
    if (png.toString("ascii", at + 4, at + 8) === "IDAT") chunks.push(body);
  }

  const bytes = inflateSync(Buffer.concat(chunks));
  const stride = 1 + 3 * png.readUInt32BE(16);
  const rows = [];
  for (let at = 0; at < bytes.length; at += stride) {
    const row = bytes.subarray(at + 1, at + stride);
    const above = rows.at(-1) ?? [];
    for (let i = 0; i < row.length; i++) {
      row[i] += predicted(bytes[at], row[i - 3] ?? 0, above[i] ?? 0, above[i - 3] ?? 0);
    }
    rows.push(row);
  }
  return rows;
}

function predicted(filter, left, up, upLeft) {
  if (filter < 4) return [0, left, up, (left + up) >> 1][filter];
  const error = (guess) => Math.abs(left + up - upLeft - guess);
  return [left, up, upLeft].reduce((best, guess) => (error(guess) < error(best) ? guess : best));
}

function colorName([r, g, b]) {
  if (r > 150 && g < 70 && b < 80) return "red";
  if (r > 230 && g > 150 && g < 200 && b < 80) return "amber";
  if (r < 80 && g > 90 && g < 140 && b > 140) return "blue";
  if (r > 160 && r <= g && g <= b && b < 240) return "steel";
  if (r < 50 && g < 60 && b < 70) return "dark";
  if (r > 240 && g > 240 && b > 240) return "white";
  return `rgb(${r} ${g} ${b})`;
}

const toward = ([x, y], angle, mm) => [x + mm * Math.cos(angle), y + mm * Math.sin(angle)];
const angleTo = (from, to) => Math.atan2(to[1] - from[1], to[0] - from[0]);

let colorAt = pictureAfter(choose("Too deep for the small cutters"));

function expectColor(what, points, color) {
  const wrong = points.map((point) => colorName(colorAt(point))).filter((found) => found !== color);
  if (wrong.length === 0) return;
  console.log(`${what} should be ${color}, but is ${wrong[0]} at ${wrong.length} of ${points.length} points.`);
  process.exitCode = 1;
}

// The example's corners. Its Ø16 is painted blue, and its Ø10 amber.
const [a, b, c, d, e] = [[12, 12], [80, 26], [148, 12], [128, 88], [32, 88]];
const corners = [["A", e, a, b, 2], ["C", b, c, d, 2], ["D", c, d, e, 5], ["E", d, e, a, 5]];

for (const [name, before, point, after, radius] of corners) {
  // Going in along the corner's bisector, an arc or a cutter of radius r begins at r * setback.
  const opening = (angleTo(point, before) - angleTo(point, after) + 2 * Math.PI) % (2 * Math.PI);
  const inward = angleTo(point, after) + opening / 2;
  const setback = 1 / Math.sin(opening / 2) - 1;
  const along = (...distances) => distances.map((mm) => toward(point, inward, mm));
  const [wall, small, large] = [radius, 5, 8].map((r) => r * setback);

  // A sweep with a mitered corner would run on to the corner's point.
  expectColor(`The block behind ${name}`, along(wall / 2), "steel");
  expectColor(`What only the Ø10 clears at ${name}`, along(small + 0.5), "amber");
  expectColor(`What the Ø16 clears at ${name}`, along(large + 0.6), "blue");

  // The corner's diamond lies over the back of its rings.
  const [apex] = along(wall);
  const turns = [-5, -4, -3, -2, -1, 0, 1, 2, 3, 4, 5].map((step) => inward + step / 2);
  const ring = (mm) => turns.map((angle) => toward(apex, angle, mm));
  expectColor(`The outer ring at ${name}`, ring(5.2), "amber");
  if (radius < 5) {
    expectColor(`The inner ring at ${name}`, ring(4.2), "red");
    expectColor(`The missed metal at ${name}`, along(wall + 0.5, wall + 1, wall + 1.5, small - 0.5), "red");
  }
}

const circle = (center, mm, angles) => angles.map((angle) => toward(center, angle, mm));

// This ring stands on amber shading, so only its rim shows it there.
colorAt = pictureAfter(choose("An island near a wall"));
const level = [-0.5, -0.25, 0, 0.25, 0.5].flatMap((angle) => [angle, Math.PI + angle]);
expectColor("The ring in the gap", circle([57, 16], 5.2, level), "amber");
for (const mm of [4.7, 5.7]) expectColor(`Its rim at ${mm} mm`, circle([57, 16], mm, level), "dark");

// Skipped metal is bare, and is the same shade as the block just across the wall.
colorAt = pictureAfter(`${allow(358)}; ${choose("An island near a wall")}`);
expectColor("The skipped gap", [[42, 14], [57, 16], [72, 17], [53, 16], [61.2, 16]], "steel");
const [inside, outside] = [colorAt([57, 13]), colorAt([57, 11])];
if (inside.some((level, i) => Math.abs(level - outside[i]) > 3)) {
  console.log(`The skipped gap is ${inside}, but the block beside it is ${outside}.`);
  process.exitCode = 1;
}

colorAt = pictureAfter(allow(14));
expectColor("The skipped corner", [[146.5, 86.5]], "steel");

// With the Ø16 alone, A has metal that the Ø10 would clear, and beyond that some that none can.
colorAt = pictureAfter(`${allow(1000)}; ${choose("Too deep for the small cutters")}`);
const opening = angleTo(a, e) - angleTo(a, b);
const fromA = (r) => toward(a, angleTo(a, b) + opening / 2, r * (1 / Math.sin(opening / 2) - 1));
expectColor("The allowed metal that none can reach", [3, 4].map(fromA), "red");
expectColor("The skipped metal beside it", [5.5, 7.7].map(fromA), "steel");

// On the least and the greatest block, C's rings are as wide on the screen, and its metal is red.
for (const size of [10, 500]) {
  const [low, high, scale] = [0.1 * size, 0.9 * size, size / 100];
  const text = `block ${size} ${size}\ndepth 18\npocket\n${low} ${low} 3\n${high} ${low} 3\n${high} ${high} 0\n${low} ${high} 3`;
  colorAt = pictureAfter(load(text), [size, size]);
  const ring = (mm) => circle([high, high], mm * scale, [2, 2.5, 3.5, 4, 4.5, 5.5]);
  const bands = [[3.7, "white"], [4.2, "red"], [5.2, "amber"], [5.7, "dark"]];
  for (const [mm, color] of bands) expectColor(`On ${size} mm, the band at ${mm}`, ring(mm), color);
  expectColor(`On ${size} mm, the missed metal`, [[high - 0.2, high - 0.2]], "red");
}
