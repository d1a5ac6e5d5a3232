#!/usr/bin/env node
// Restarts Chromium's graphics process under the built page, which a page test can't do.
import assert from "node:assert/strict";
import { setTimeout as sleep } from "node:timers/promises";
import { withPage } from "./chromium.mjs";

// These run in the page.

// A canvas is only restored once it's been lost, so this also shows that the crash reached it.
function watchCanvases() {
  const { clearRect } = CanvasRenderingContext2D.prototype;
  CanvasRenderingContext2D.prototype.clearRect = function (...area) {
    window.framesAtRest = 0;
    clearRect.apply(this, area);
  };

  window.framesAtRest = 0;
  (function count() {
    window.framesAtRest += 1;
    requestAnimationFrame(count);
  })();

  document.addEventListener("contextrestored", (event) => window.restored.add(event.target), true);
}

// A sum of each canvas's pixels, which is 0 if it's blank. It's read from a copy, since Chromium
// takes a canvas off the GPU if it's read often.
function pictures() {
  return [...document.querySelectorAll("canvas")].map((canvas) => {
    const { width, height } = canvas;
    const pen = new OffscreenCanvas(width, height).getContext("2d", { willReadFrequently: true });
    pen.drawImage(canvas, 0, 0);
    return pen.getImageData(0, 0, width, height).data.reduce((sum, byte) => sum + byte, 0);
  });
}

function words() {
  return document.body.innerText;
}

function click(label) {
  [...document.querySelectorAll("button")].find((each) => each.innerText.trim() === label).click();
}

await withPage(async (inPage, crashGraphics) => {
  async function waitFor(condition, ...values) {
    for (let tries = 0; !(await inPage(condition, ...values)); tries++) {
      assert(tries < 1200, `it never happened: ${condition} ${values}`);
      await sleep(100);
    }
  }

  const waitToSee = (text) => waitFor((text) => document.body?.innerText.includes(text), text);

  async function resetGraphics() {
    await inPage(() => void (window.restored = new Set()));
    await crashGraphics();
    await waitFor(() => window.restored.size === document.querySelectorAll("canvas").length);
    await sleep(1000);
  }

  // A picture that's still changing would be painted again anyway.
  async function expectSameAfterReset(stage) {
    await waitFor(() => window.framesAtRest > 120);
    const before = { pictures: await inPage(pictures), words: await inPage(words) };
    assert(before.pictures.length > 0 && !before.pictures.includes(0));
    await resetGraphics();
    const after = { pictures: await inPage(pictures), words: await inPage(words) };
    assert.deepEqual({ stage, ...after }, { stage, ...before });
  }

  await waitToSee("Tie the roll");
  await inPage(watchCanvases);
  await expectSameAfterReset("tying");
  assert.match(await inPage(words), /35\s+newtons.*34\s+newtons/s);

  // The pot never rests, so there's no picture to compare it with.
  await inPage(click, "Simmer it");
  await waitToSee("Watch the pot");
  await resetGraphics();
  assert(!(await inPage(pictures)).includes(0), "a canvas is blank after a reset in the pot");

  await waitToSee("Slice it open");
  await expectSameAfterReset("cooked");

  await inPage(click, "Slice it for me");
  await waitToSee("Bà gives it");
  await expectSameAfterReset("sliced");
});
