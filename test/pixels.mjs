#!/usr/bin/env node
// Checks the marks as the browser paints them, with the style sheet. A page test can take a picture
// but can't read one, so this has `stet eval` take it, and reads the pixels here.
import { execFileSync } from "node:child_process";
import { readFileSync, rmSync } from "node:fs";
import { inflateSync } from "node:zlib";

const pixelRatio = 2;

// Returns a function that gives the red, green and blue at a point of the block, in millimeters.
function pictureOf(example) {
  const file = "tmp/screenshots/pixels.png";
  rmSync(file, { force: true });
  const steps = `tab = open_tab("/"); tab.click("Examples"); tab.click("${example}");
    tab.resize(1400, 900, pixel_ratio: ${pixelRatio}); tab.screenshot("pixels");
    tab.bounding_box(css("#drawing .block"))`.replaceAll("\n", "");
  const printed = execFileSync("stet", ["eval", "site/src/app.stet", "--for", "5m", steps]).toString();
  const box = printed.match(/BoundingBox \{ x: ([\d.]+), y: ([\d.]+), width: ([\d.]+)/);
  if (!box) throw new Error(`The page wasn't drawn:\n${printed}`);
  const [left, top, width] = box.slice(1).map((pixels) => pixels * pixelRatio);
  const rows = rowsOf(readFileSync(file));
  return ([x, y]) => {
    const column = Math.floor(left + (x * width) / 160);
    return [...rows[Math.floor(top + ((100 - y) * width) / 160)].subarray(3 * column, 3 * column + 3)];
  };
}

// Decodes the one sort of PNG that Chromium writes.
function rowsOf(png) {
  if (png[24] !== 8 || png[25] !== 2 || png[28] !== 0) throw new Error("The PNG isn't plain RGB.");
  const chunks = [];
  for (let at = 8; at < png.length; at += png.readUInt32BE(at) + 12) {
    const body = png.subarray(at + 8, at + 8 + png.readUInt32BE(at));
    if (png.toString("ascii", at + 4, at + 8) === "IDAT") chunks.push(body);
  }

  const bytes = inflateSync(Buffer.concat(chunks));
  const stride = 1 + 3 * png.readUInt32BE(16);
  const rows = [];
  for (let at = 0; at < bytes.length; at += stride) {
    const row = bytes.subarray(at + 1, at + stride);
    const above = rows.at(-1) ?? [];
    for (let i = 0; i < row.length; i++) {
      row[i] += predicted(bytes[at], row[i - 3] ?? 0, above[i] ?? 0, above[i - 3] ?? 0);
    }
    rows.push(row);
  }
  return rows;
}

function predicted(filter, left, up, upLeft) {
  if (filter < 4) return [0, left, up, (left + up) >> 1][filter];
  const error = (guess) => Math.abs(left + up - upLeft - guess);
  return [left, up, upLeft].reduce((best, guess) => (error(guess) < error(best) ? guess : best));
}

function colorName([r, g, b]) {
  if (r > 150 && g < 70 && b < 80) return "red";
  if (r > 230 && g > 150 && g < 200 && b < 80) return "amber";
  if (r < 80 && g > 90 && g < 140 && b > 140) return "blue";
  if (r > 160 && r <= g && g <= b && b < 240) return "steel";
  return `rgb(${r} ${g} ${b})`;
}

const toward = ([x, y], angle, mm) => [x + mm * Math.cos(angle), y + mm * Math.sin(angle)];
const angleTo = (from, to) => Math.atan2(to[1] - from[1], to[0] - from[0]);

const colorAt = pictureOf("Too deep for the small cutters");

function expectColor(what, points, color) {
  const wrong = points.map((point) => colorName(colorAt(point))).filter((found) => found !== color);
  if (wrong.length === 0) return;
  console.log(`${what} should be ${color}, but is ${wrong[0]} at ${wrong.length} of ${points.length} points.`);
  process.exitCode = 1;
}

// The example's corners. Its Ø16 is painted blue, and its Ø10 amber.
const [a, b, c, d, e] = [[12, 12], [80, 26], [148, 12], [128, 88], [32, 88]];
const corners = [["A", e, a, b, 2], ["C", b, c, d, 2], ["D", c, d, e, 5], ["E", d, e, a, 5]];

for (const [name, before, point, after, radius] of corners) {
  // Going in along the corner's bisector, an arc or a cutter of radius r begins at r * setback.
  const opening = (angleTo(point, before) - angleTo(point, after) + 2 * Math.PI) % (2 * Math.PI);
  const inward = angleTo(point, after) + opening / 2;
  const setback = 1 / Math.sin(opening / 2) - 1;
  const along = (...distances) => distances.map((mm) => toward(point, inward, mm));
  const [wall, small, large] = [radius, 5, 8].map((r) => r * setback);

  // A sweep with a mitered corner would run on to the corner's point.
  expectColor(`The block behind ${name}`, along(wall / 2), "steel");
  expectColor(`What only the Ø10 clears at ${name}`, along(small + 0.5), "amber");
  expectColor(`What the Ø16 clears at ${name}`, along(large + 0.6), "blue");

  // The corner's diamond lies over the back of its rings.
  const [apex] = along(wall);
  const turns = [-5, -4, -3, -2, -1, 0, 1, 2, 3, 4, 5].map((step) => inward + step / 2);
  const ring = (mm) => turns.map((angle) => toward(apex, angle, mm));
  expectColor(`The outer ring at ${name}`, ring(5.2), "amber");
  if (radius < 5) {
    expectColor(`The inner ring at ${name}`, ring(4.2), "red");
    expectColor(`The missed metal at ${name}`, along(wall + 0.5, wall + 1, wall + 1.5, small - 0.5), "red");
  }
}
