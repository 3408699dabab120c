.chart {
  --row: 32px;
  display: grid;
  grid-template-columns: minmax(0, 1fr) 132px;
  min-height: 300px;
  overflow: hidden;
  border: 1px solid var(--line);
  border-radius: 16px;
  background: var(--ink);
}

/* A narrow screen shows fewer seconds, so that the strokes stay wide enough to read. */
.window { position: relative; overflow: hidden }
.paper { position: absolute; inset: 0 0 0 auto; width: max(100%, 600px) }
.paper, .margin { display: grid; grid-template-rows: var(--row) minmax(0, 1fr) var(--row) }
.paper > svg { position: relative; z-index: 1; width: 100%; height: 100% }
.lane { fill: var(--band); opacity: 0.09 }
.tick { stroke: var(--duck); stroke-dasharray: 3 5; opacity: 0.45; vector-effect: non-scaling-stroke }
.tick.bar { stroke-width: 2px; stroke-dasharray: none }

.line { fill: none; stroke-linecap: round; stroke-linejoin: round; vector-effect: non-scaling-stroke }
.line.open { stroke: var(--cream); stroke-width: var(--line-width, 3px) }
.line.closed { stroke: var(--cut); stroke-width: calc(var(--line-width, 3px) / 2); opacity: 0.8 }
.line.cuts { stroke: var(--cut); stroke-width: calc(var(--line-width, 3px) * 3) }

ol { margin: 0; padding: 0; list-style: none }

li {
  position: absolute;
  box-sizing: border-box;
  margin: 0;
  container-type: inline-size;
  display: flex;
  justify-content: center;
  overflow: hidden;
  white-space: nowrap;
}

.names li {
  top: 5px;
  border-inline: 1px solid var(--ink);
  border-radius: 7px;
  background: var(--duck);
  color: var(--ink);
  font-size: 0.8rem;
  font-weight: 800;
  line-height: 22px;
}

.names span { overflow: hidden; text-overflow: ellipsis }

.strokes li {
  inset-block: var(--row) 0;
  align-items: end;
  gap: 4px;
  border-left: 1px solid #ffffff21;
  color: var(--faded);
  font-size: 0.72rem;
  line-height: var(--row);
}

.strokes .forward { background: #ffffff0d }
.has-cuts b { color: #ff8d85; font-size: 0.95rem }

@container (width < 80px) {
  .names span { font-size: 0.68rem }
}

@container (width < 40px) {
  .motion { display: none }
}

.legend {
  position: absolute;
  z-index: 2;
  top: calc(var(--row) + 14px);
  left: 14px;
  max-width: min(24rem, 100% - 28px);
  margin: 0;
  padding: 8px 12px;
  border-radius: 10px;
  background: #0a1a1de6;
  color: var(--faded);
  font-size: 0.85rem;
  line-height: 1.35;
}

.legend b { color: var(--cream) }
.margin { border-left: 1px solid var(--line); background: var(--panel) }
.heading { align-self: center; padding-left: 12px; color: var(--faded); font-size: 0.72rem; white-space: nowrap }
.sounds { position: relative; display: flex; flex-direction: column-reverse }

.sound {
  position: relative;
  display: flex;
  flex-basis: 0;
  align-items: center;
  min-height: 0;
  justify-content: space-between;
  padding: 0 8px 0 36px;
  border-radius: 0;
  outline-offset: -2px;
  white-space: nowrap;
  cursor: pointer;
  background: color-mix(in srgb, var(--band) 12%, transparent);
  color: var(--band);
  font-size: 0.8rem;
  font-weight: 700;
}

.sound:hover { background: color-mix(in srgb, var(--band) 24%, transparent) }
.sound svg { position: absolute; inset: 0; width: 30px; height: 100%; fill: var(--band); opacity: 0.75 }

.pen {
  position: absolute;
  z-index: 2;
  left: 0;
  width: 10px;
  height: 10px;
  border: 2px solid var(--ink);
  border-radius: 50%;
  background: #fff;
  box-sizing: content-box;
  translate: -50% -50%;
  pointer-events: none;
}

.pen.closed { background: var(--cut) }

@media (width < 860px) {
  .chart { --row: 28px; grid-template-columns: minmax(0, 1fr) 88px; min-height: 220px }
  .heading { padding-left: 6px; font-size: 0.66rem }
  .legend { top: calc(var(--row) + 4px); left: 6px; max-width: calc(100% - 12px); padding: 4px 8px; font-size: 0.72rem }
  .sound { padding: 0 0 0 24px; font-size: 0.75rem }
  .sound svg { width: 20px }
  .sound kbd { display: none }
}
