import { inflateSync } from "node:zlib";

function paeth(left, up, corner) {
  const [a, b, c] = [left, up, corner].map(near => Math.abs(left + up - corner - near));
  return a <= b && a <= c ? left : b <= c ? up : corner;
}

const predictors = [() => 0, left => left, (_, up) => up, (left, up) => (left + up) >> 1, paeth];
const linear = Array.from({ length: 256 }, (_, n) => n <= 10 ? n / 255 / 12.92 : ((n / 255 + 0.055) / 1.055) ** 2.4);

// Returns a function that gives the luminance at a point of a screenshot, from 0 to 1.
export function decodePng(png) {
  const parts = [];
  for (let at = 8; at < png.length; at += 12 + png.readUInt32BE(at)) {
    if (png.toString("latin1", at + 4, at + 8) === "IDAT") parts.push(png.subarray(at + 8, at + 8 + png.readUInt32BE(at)));
  }

  const bytes = inflateSync(Buffer.concat(parts)), depth = png[25] === 6 ? 4 : 3;
  const width = png.readUInt32BE(16), stride = 1 + depth * width;
  for (let row = 0; row < bytes.length; row += stride) {
    const predict = predictors[bytes[row]];
    for (let at = row + 1; at < row + stride; at++) {
      const hasLeft = at > row + depth, hasUp = row > 0;
      bytes[at] += predict(
        hasLeft ? bytes[at - depth] : 0,
        hasUp ? bytes[at - stride] : 0,
        hasLeft && hasUp ? bytes[at - stride - depth] : 0,
      );
    }
  }

  const luminances = new Float32Array(width * png.readUInt32BE(20)).map((_, i) => {
    const at = Math.floor(i / width) + 1 + i * depth;
    return 0.2126 * linear[bytes[at]] + 0.7152 * linear[bytes[at + 1]] + 0.0722 * linear[bytes[at + 2]];
  });
  return (x, y) => luminances[Math.floor(y) * width + Math.floor(x)];
}

// WCAG's ratio between two luminances, from 1 to 21. It asks for 3 between a mark and its background.
export const contrast = (a, b) => (Math.max(a, b) + 0.05) / (Math.min(a, b) + 0.05);

export function countIn(box, isCounted) {
  let count = 0;
  for (let y = Math.round(box.top); y < Math.round(box.bottom); y++) {
    for (let x = Math.round(box.left); x < Math.round(box.right); x++) count += isCounted(x, y);
  }

  return count;
}
