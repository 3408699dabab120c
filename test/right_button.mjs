#!/usr/bin/env node
// A page test can't hold the right mouse button down, so this does it in a real Chromium.
import assert from "node:assert/strict";
import { setTimeout as sleep } from "node:timers/promises";
import { call, closeBrowser, evaluate, expectSoon, openPage } from "./helpers/browser.mjs";

const turned = "parseFloat(document.querySelector('.vinyl').style.rotate)";
const knob = "document.querySelector('.knob').textContent";

// Presses at twelve o'clock, drags to three o'clock, and has `look` run before the release.
async function drag(selector, button, look) {
  const box = await evaluate(`document.querySelector('${selector}').getBoundingClientRect().toJSON()`);
  const mouse = (type, across, down) => call("Input.dispatchMouseEvent", {
    type, button, buttons: button === "left" ? 1 : 2, clickCount: 1,
    x: box.x + box.width * across,
    y: box.y + box.height * down,
  });
  await mouse("mousePressed", 0.5, 0.2);
  await mouse("mouseMoved", 0.8, 0.5);
  await sleep(300);
  await look();
  await mouse("mouseReleased", 0.8, 0.5);
}

try {
  await openPage(() => {});
  await drag(".platter", "right", async () => assert.equal(await evaluate(turned), 0));
  await drag(".fader", "right", async () => assert.equal(await evaluate(knob), "Open"));
  console.log("ok: the right button neither turns the record nor holds the fader");

  await drag(".platter", "left", () => expectSoon("the left button turns the record", `Math.round(${turned}) === 90`));
  await drag(".fader", "left", () => expectSoon("the left button holds the fader", `${knob} === "Cut"`));
} finally {
  await closeBrowser();
}
