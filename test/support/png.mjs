// Decodes the PNGs that Chromium writes, which are RGB or RGBA, of 8 bits, and not interlaced.
import { inflateSync } from "node:zlib";

export function decodePng(png) {
  const [width, height] = [png.readUInt32BE(16), png.readUInt32BE(20)];
  const channels = { 2: 3, 6: 4 }[png[25]];
  const chunks = [];
  for (let at = 8; at < png.length; at += png.readUInt32BE(at) + 12) {
    if (png.toString("latin1", at + 4, at + 8) !== "IDAT") continue;
    chunks.push(png.subarray(at + 8, at + 8 + png.readUInt32BE(at)));
  }

  // Each row's first byte says how the others were predicted from their neighbors.
  const bytes = inflateSync(Buffer.concat(chunks));
  const stride = 1 + width * channels;
  for (let row = 0; row < bytes.length; row += stride) {
    for (let at = row + 1; at < row + stride; at++) {
      const hasLeft = at - channels > row;
      const left = hasLeft ? bytes[at - channels] : 0;
      const up = row > 0 ? bytes[at - stride] : 0;
      const corner = hasLeft && row > 0 ? bytes[at - stride - channels] : 0;
      bytes[at] += predict(bytes[row], left, up, corner);
    }
  }

  function colorAt(x, y) {
    const at = y * stride + 1 + x * channels;
    return { red: bytes[at], green: bytes[at + 1], blue: bytes[at + 2] };
  }

  return { width, height, colorAt };
}

function predict(filter, left, up, corner) {
  if (filter === 0) return 0;
  if (filter === 1) return left;
  if (filter === 2) return up;
  if (filter === 3) return (left + up) >> 1;
  const miss = (byte) => Math.abs(left + up - corner - byte);
  return [left, up, corner].reduce((best, byte) => (miss(byte) < miss(best) ? byte : best));
}
