@import "stet/look";

@palette { color: #ffd23f }

:root {
  --pond: #0b2226;
  --panel: #103036;
  --line: #24505a;
  --ink: #0a1a1d;
  --cream: #fff6df;
  --faded: #9dbfc0;
  --duck: #ffd23f;
  --bill: #ff8a2b;
  --cut: #ff6257;
  --radius: 10px;
  --font-heading: ui-rounded, "Arial Rounded MT Bold", "Trebuchet MS", var(--font-sans);
}

html { background: radial-gradient(1400px 700px at 20% 0, #14424a, #0000) no-repeat var(--pond) }
body { background: none }

/* Each band of the record has the same color wherever it's shown. */
.quack { --band: var(--duck) }
.vowel { --band: #ff8f9e }
.splash { --band: #5fd8f0 }
.chatter { --band: #a9e86b }

.booth {
  display: grid;
  grid-template-columns: minmax(0, 40fr) minmax(0, 60fr);
  align-content: start;
  gap: 14px;
  box-sizing: border-box;
  max-width: 1400px;
  min-height: 100dvh;
  margin: 0 auto;
  padding: 14px 20px 32px;
  background: none;
  color: var(--cream);
}

.booth > header, .booth > .alert, .booth > footer { grid-column: 1 / -1 }
.booth > header { display: flex; flex-wrap: wrap; align-items: center; gap: 8px 20px }
h1 { margin: 0 auto 0 0; font-size: 1.7rem; font-weight: 800 }
h1 em { color: var(--duck); font-style: normal }
.controls { display: flex; flex-wrap: wrap; align-items: center; gap: 8px }
.booth > footer { display: flex; flex-wrap: wrap; gap: 8px 28px; color: var(--faded); font-size: 0.85rem }

.plinth {
  display: grid;
  align-self: start;
  gap: 10px;
  padding: 12px;
  border-radius: 20px;
  background: linear-gradient(150deg, #c4e4d8, #93c4b8);
  box-shadow: inset 0 -4px #0002, 0 10px 30px #0005;
  color: var(--ink);
  user-select: none;
  -webkit-user-select: none;
}

kbd {
  padding: 1px 6px;
  border: 1px solid #52777b;
  border-bottom-width: 2px;
  border-radius: 5px;
  background: none;
  color: var(--cream);
  font: 600 0.75rem var(--font-sans);
}

/* A lesson that grows takes nothing from the chart, and doesn't stretch the deck. */
.readout { display: grid; grid-template-rows: clamp(300px, 24vw, 336px) 1fr; gap: 14px }

.coach {
  display: grid;
  grid-template-columns: 256px minmax(0, 1fr);
  gap: 20px;
  padding: 14px 18px;
  border: 1px solid var(--line);
  border-radius: 16px;
  background: var(--panel);
}

@media (hover: hover) {
  .with-finger { display: none }
}

@media (hover: none) {
  .booth .with-mouse, kbd { display: none }
}

/* The page's height follows the lesson's. That mustn't add a scrollbar, or undo a scroll to the marks. */
@media (width >= 860px) {
  html { scrollbar-gutter: stable }
  .booth:has(.drill:not(.unused)) { min-height: calc(100dvh + 4rem) }
}

@media (width < 1100px) {
  .booth { grid-template-columns: repeat(2, minmax(0, 1fr)) }
  .coach { grid-template-columns: minmax(0, 1fr); gap: 10px }
}

/* In one column, the chart goes above the deck, where the hands don't cover it. */
@media (width < 860px) {
  .booth { grid-template-columns: minmax(0, 1fr); gap: 10px; max-width: 600px; padding: 10px 10px 24px }
  .booth > header, .booth .chart { order: -1 }
  .readout { display: contents }
  .booth > header { gap: 8px }
  .controls { display: contents }
  h1 { order: -2; font-size: clamp(1rem, 4.7vw, 1.6rem) }
}

/* On a short phone, the record leaves room for the fader and a drill's marks. */
@media (width < 560px), (width < 860px) and (height >= 500px) {
  .booth .turntable { justify-self: center; width: clamp(200px, (100svh - 16rem) * 530 / 480, 100%) }
}

/* On its side, a phone has the marks and the chart beside the deck. */
@media (width >= 560px) and (height < 500px) {
  .booth {
    grid-template-columns: clamp(230px, (100svh - 5rem) * 530 / 480, 50%) minmax(0, 1fr);
    grid-auto-flow: dense;
    max-width: 1000px;
  }

  .readout { display: contents }
  .plinth { grid-area: span 2 / 1 }
  .booth .drill, .booth .chart { order: 0; grid-column: 2 }
  .coach { grid-column: 1 / -1 }
}
