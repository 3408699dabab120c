#!/usr/bin/env node
// Moves the deck under a held mouse, in the ways that a page test can't.
import assert from "node:assert/strict";
import { setTimeout as sleep } from "node:timers/promises";
import { call, closeBrowser, evaluate, expectSoon, openPage } from "./helpers/browser.mjs";

const disc = () => evaluate("document.querySelector('.platter').getBoundingClientRect().toJSON()");
const turned = () => evaluate("parseFloat(document.querySelector('.vinyl').style.rotate)");
const mouse = (type, at) => call("Input.dispatchMouseEvent", { type, button: "left", buttons: 1, clickCount: 1, ...at });

function pixelAt(box, degrees) {
  const radians = (degrees * Math.PI) / 180;
  return { x: box.x + box.width * (0.5 + 0.3 * Math.sin(radians)), y: box.y + box.height * (0.5 - 0.3 * Math.cos(radians)) };
}

try {
  await openPage(() => delete window.AudioContext);
  const before = await disc();
  await mouse("mousePressed", pixelAt(before, 270));
  await expectSoon("the sound's warning shows", "!!document.querySelector('[role=alert]')");
  await sleep(200);
  for (let degrees = 268; degrees >= 230; degrees -= 2) await mouse("mouseMoved", pixelAt(before, degrees));
  await expectSoon("the pull is drawn", "!!document.querySelector('.strokes .back')");
  await sleep(1000);
  assert.equal(await evaluate("document.querySelectorAll('.strokes .forward, .tries li').length"), 0);
  assert.equal(await evaluate("localStorage.length"), 0);
  console.log("ok: the warning makes up no push");

  // The mouse keeps its place on the screen, so its place in the window changes.
  const angle = await turned();
  const at = pixelAt(before, 230);
  const { windowId, bounds } = await call("Browser.getWindowForTarget");
  await call("Browser.setWindowBounds", { windowId, bounds: { top: bounds.top + 60 } });
  await expectSoon("the window moves", `screenY === ${bounds.top + 60}`);
  await mouse("mouseMoved", { x: at.x, y: at.y - 61 });
  await sleep(200);
  assert.ok(Math.abs((await turned()) - angle) < 1, `The record went from ${angle}° to ${await turned()}°.`);
  console.log("ok: a window that moves doesn't turn the record");
} finally {
  await closeBrowser();
}
