#!/usr/bin/env node
// Page tests never run the audio thread, so this plays the built page in a real Chromium and
// listens to what reaches the speaker.
import { setTimeout as sleep } from "node:timers/promises";
import { call, closeBrowser, evaluate, expectSoon, openPage } from "./helpers/browser.mjs";
import { identify, turn } from "./helpers/identify.mjs";

// This runs in the page. `peak` is that of the last two thirds of a second of sound, and `scrap` is
// the last 8 ms of it, with the angle that the record is drawn at. `lull` is the longest silence between
// two sounds in those two thirds of a second, in milliseconds.
function tapTheSpeaker() {
  const connect = AudioNode.prototype.connect;
  AudioNode.prototype.connect = function (destination) {
    const analyser = new AnalyserNode(this.context, { fftSize: 32768 });
    connect.call(this, analyser);
    const latest = () => {
      const samples = new Float32Array(analyser.fftSize);
      analyser.getFloatTimeDomainData(samples);
      return samples;
    };
    window.peak = () => latest().reduce((peak, sample) => Math.max(peak, Math.abs(sample)), 0);
    window.lull = () => {
      const sounding = [...latest()].flatMap((sample, at) => (Math.abs(sample) > 0.0001 ? [at] : []));
      return sounding.reduce((most, at, i) => Math.max(most, at - (sounding[i - 1] ?? at)), 0) / 48;
    };
    window.scrap = () => ({
      heard: [...latest().slice(-384)],
      degrees: parseFloat(document.querySelector(".vinyl").style.rotate),
    });
    return connect.call(this, destination);
  };
}

// The record is turning at `speed` samples a millisecond. A scrap may fall in a silence, in a
// syllable that the record repeats or in a busy machine's stall, so this listens until three are right.
async function expectToHear(what, title, speed) {
  const deadline = Date.now() + 60_000;
  const misses = [];
  for (let hits = 0; hits < 3; ) {
    if (Date.now() > deadline) throw new Error(`It never happened that ${what}.\n${misses.slice(-10).join("\n")}`);
    await sleep(200);
    const { heard, degrees } = await evaluate("window.scrap()");
    const found = identify(heard, Math.abs(speed) / 48);
    const gap = (degrees / 360) * turn - found.position;
    const behindMs = (gap - Math.round(gap / turn) * turn) / speed;
    const isRight = found.likeness > 0.9 && found.title === title && found.way === Math.sign(speed)
      && 0 < behindMs && behindMs < 150;
    if (isRight) hits++;
    else misses.push(JSON.stringify({ ...found, behindMs }));
  }
  console.log(`ok: ${what}`);
}

async function expectSilence(what, action) {
  await action();
  for (let look = 0; look < 10; look++) {
    const peak = await evaluate("window.peak()");
    if (peak > 0.01) throw new Error(`It isn't so that ${what}. The peak was ${peak}.`);
    await sleep(100);
  }
  console.log(`ok: ${what}`);
}

const loud = "window.peak?.() > 0.2 && window.peak() <= 1";
const silent = "window.peak?.() < 0.001";

try {
  await openPage(tapTheSpeaker);

  const box = await evaluate("document.querySelector('.platter').getBoundingClientRect().toJSON()");
  let angle = 0;
  const mouse = (type) => call("Input.dispatchMouseEvent", {
    type, button: "left", buttons: 1, clickCount: 1,
    x: box.x + box.width * (0.5 + 0.4 * Math.sin(angle)),
    y: box.y + box.height * (0.5 - 0.4 * Math.cos(angle)),
  });
  const key = (type, code) => call("Input.dispatchKeyEvent", { type, code });
  const space = (type) => call("Input.dispatchKeyEvent", { type, code: "Space", key: " " });
  const click = (label) =>
    evaluate(`[...document.querySelectorAll("button")].find((it) => it.textContent === "${label}").click()`);
  const clickBeat = () => evaluate("document.querySelector('.beat').click()");
  const pull = () => { angle -= 0.06; return mouse("mouseMoved"); };

  await click("Duckling");
  await mouse("mousePressed");
  await expectSoon("a record that's pulled back is heard", loud, pull);
  await expectSoon("a record that's held is silent", silent);
  await mouse("mouseReleased");
  await expectSoon("the motor plays a record that's let go", loud);
  await key("keyDown", "ArrowLeft");
  await sleep(2000);
  await expectToHear("a pull that goes back past where the record began is heard backward", "Duckling", -64);
  await key("keyUp", "ArrowLeft");
  await sleep(1000);
  await space("keyDown");
  await expectSoon("Space cuts the sound", silent);
  await clickBeat();
  await expectSoon("the beat plays, whatever the fader does", loud);

  // The longest lull in a bar is half a beat, less the 50 ms of a hat.
  for (let step = 0; step < 8; step++) await evaluate("document.querySelector('[aria-label=Slower]').click()");
  await expectSoon("the drums slow down with the tempo", "Math.abs(window.lull() - 450) < 10");
  await clickBeat();
  await expectSoon("the beat stops", silent);
  await space("keyUp");
  await expectSoon("the sound comes back", loud);
  await expectToHear("the record that was chosen before any sound is the one that plays", "Duckling", 48);

  await click("Mallard");
  await expectToHear("a record that's changed as it plays is heard at the platter's position", "Mallard", 48);

  // This winds the record back about twelve turns, in uneven pulls with pushes between them.
  await mouse("mousePressed");
  for (let move = 0; move < 120; move++) {
    angle += [-1.3, -1.1, 0.5][move % 3];
    await mouse("mouseMoved");
  }
  await mouse("mouseReleased");
  await expectToHear("it's still so after scratching", "Mallard", 48);

  await key("keyDown", "Digit3");
  await key("keyUp", "Digit3");
  await expectToHear("it's still so after a cue", "Mallard", 48);

  await click("Motor");
  await expectSoon("a record that has coasted to a stop is silent", silent);
  await sleep(1000);
  await click("Old Drake");
  await key("keyDown", "ArrowLeft");
  await expectToHear("a record that's changed while the deck dozes plays backward in a pull", "Old Drake", -64);
  await key("keyUp", "ArrowLeft");
  await sleep(1000);

  // This leaves the record at 90°, which is a loud place on every record.
  await key("keyDown", "Digit2");
  await key("keyUp", "Digit2");
  await expectSoon("a cue lands", "window.scrap().degrees === 60");
  await mouse("mousePressed");
  angle += Math.PI / 6;
  await mouse("mouseMoved");
  await sleep(1000);
  await expectSoon("the record is still", silent);
  await expectSilence("a record that's changed in a still hand makes no pop", () => click("Mallard"));
  await mouse("mouseReleased");
  await sleep(2000);
  await expectSilence("nor does one that's changed while the deck dozes, and then touched", async () => {
    await click("Duckling");
    await mouse("mousePressed");
  });
} finally {
  await closeBrowser();
}
