#!/usr/bin/env node
// Restarts Chromium's graphics process under the built page, which a page test can't do.
import assert from "node:assert/strict";
import { setTimeout as sleep } from "node:timers/promises";
import { withPage } from "./chromium.mjs";

// These run in the page.

// A canvas is only restored once it's been lost, so this also shows that the crash reached it.
function watchCanvases() {
  const { clearRect } = CanvasRenderingContext2D.prototype;
  CanvasRenderingContext2D.prototype.clearRect = function (...area) {
    window.framesAtRest = 0;
    clearRect.apply(this, area);
  };

  window.framesAtRest = 0;
  (function count() {
    window.framesAtRest += 1;
    requestAnimationFrame(count);
  })();

  document.addEventListener("contextrestored", (event) => window.restored.add(event.target), true);
}

// Each canvas's average red, green and blue over black, in 20 by 12 patches. They're read from a
// copy, since Chromium takes a canvas off the GPU if it's read often.
function pictures() {
  return [...document.querySelectorAll("canvas")].map((canvas) => {
    const pen = new OffscreenCanvas(20, 12).getContext("2d", { willReadFrequently: true });
    pen.imageSmoothingQuality = "high";
    pen.fillRect(0, 0, 20, 12);
    pen.drawImage(canvas, 0, 0, 20, 12);
    return [...pen.getImageData(0, 0, 20, 12).data].filter((_, i) => i % 4 < 3);
  });
}

function words() {
  return document.body.innerText;
}

function click(label) {
  [...document.querySelectorAll("button")].find((each) => each.innerText.trim() === label).click();
}

const isPainted = (picture) => picture.some((level) => level > 0);

await withPage(async (inPage, crashGraphics) => {
  async function waitFor(condition, ...values) {
    for (let tries = 0; !(await inPage(condition, ...values)); tries++) {
      assert(tries < 1200, `it never happened: ${condition} ${values}`);
      await sleep(100);
    }
  }

  const waitToSee = (text) => waitFor((text) => document.body?.innerText.includes(text), text);

  async function resetGraphics() {
    await inPage(() => void (window.restored = new Set()));
    await crashGraphics();
    await waitFor(() => window.restored.size === document.querySelectorAll("canvas").length);
    await sleep(1000);
  }

  // A picture that's still changing would be painted again anyway.
  async function expectSameAfterReset(stage) {
    await waitFor(() => window.framesAtRest > 60);
    const [before, said] = [await inPage(pictures), await inPage(words)];
    assert(before.length > 0 && before.every(isPainted));
    await resetGraphics();
    const after = (await inPage(pictures)).flat();
    const change = Math.max(...before.flat().map((level, i) => Math.abs(level - after[i])));

    // A new graphics process doesn't always smooth a line's edge just as the old one did.
    assert(change <= 3, `a color of the ${stage} picture is off by ${change} of 255 after a reset`);
    assert.equal(await inPage(words), said);
  }

  await waitToSee("Tie the roll");
  await inPage(watchCanvases);
  await expectSameAfterReset("tying");
  assert.match(await inPage(words), /35\s+newtons.*34\s+newtons/s);

  // The pot never rests, so there's no picture to compare it with.
  await inPage(click, "Simmer it");
  await waitToSee("Watch the pot");
  await resetGraphics();
  assert((await inPage(pictures)).every(isPainted), "a canvas is blank after a reset in the pot");

  // A GPU in software takes most of a minute to paint the pot, so slow/ has the rest.
  if (!process.argv.includes("--every-stage")) return;
  await waitToSee("Slice it open");
  await expectSameAfterReset("cooked");

  await inPage(click, "Slice it for me");
  await waitToSee("Bà gives it");
  await expectSameAfterReset("sliced");
});
