/* The record is 460 units across, on a plinth of 530 by 480. */
.turntable { position: relative; aspect-ratio: 530 / 480; container-type: inline-size }

.vinyl, .platter {
  position: absolute;
  top: calc(100% * 10 / 480);
  left: calc(100% * 10 / 530);
  width: calc(100% * 460 / 530);
  height: auto;
  border-radius: 50%;
}

/* A browser that kept its scroll position by a mark on the vinyl would scroll as the record turned. */
.vinyl { will-change: rotate; overflow-anchor: none }

/* The light on the vinyl stays where it is while the record turns. */
.platter {
  background: conic-gradient(
    from 10deg, #fff0, #ffffff1c 8%, #fff0 17% 50%, #ffffff14 58%, #fff0 67%
  );
  box-shadow: 0 6px 16px #0006;
  cursor: grab;
  touch-action: none;
}

.platter.held { cursor: grabbing }
.spindle { fill: #e8eeee; stroke: #5c6a6b }
.foot { fill: var(--bill); stroke: #b4520a; stroke-width: 3; stroke-linejoin: round; stroke-linecap: round }
.rim { fill: #566466 }
.strobe { fill: none; stroke: #dbe6e4; stroke-width: 3.5; stroke-dasharray: 1 2 }
.disc { fill: #0c1012 }
.ring { fill: none; stroke: #1c2326 }
.label { fill: var(--cream) }

text { font-weight: 800; letter-spacing: 0.12em; text-transform: uppercase }
.title, .speed { fill: var(--ink); font-size: 14px; text-anchor: middle }
.speed { font-size: 11px }
.band text { fill: var(--band); font-size: 14px; text-anchor: end }
.spokes, .sticker { stroke: var(--band); stroke-width: 1.7; stroke-linecap: round }
.sticker { stroke-width: 5 }

.tonearm {
  position: absolute;
  inset: 0;
  width: 100%;
  height: 100%;
  pointer-events: none;
  filter: drop-shadow(3px 6px 3px #0007);
}

.base { fill: #24383a; stroke: #52696a; stroke-width: 5 }
.weight { stroke: #8b9a9b; stroke-width: 28 }
.arm { fill: none; stroke: #f4f8f7; stroke-width: 8; stroke-linecap: round }
.pivot { fill: #c3cecd }
.headshell { fill: var(--bill) }
.needle { fill: #fff; stroke: var(--ink); stroke-width: 2 }

.invitation {
  position: absolute;
  bottom: 9%;
  left: 45%;
  width: 60%;
  margin: 0;
  padding: 0.5em;
  border-radius: 12px;
  background: var(--cream);
  box-shadow: 0 4px 14px #0008;
  font-size: max(0.72rem, 3.1cqw);
  font-weight: 700;
  line-height: 1.3;
  text-align: center;
  translate: -50%;
  pointer-events: none;
}

.motor {
  position: absolute;
  right: 0;
  bottom: 1%;
  border: 0;
  background: var(--ink);
  color: var(--cream);
}

.motor::before { content: ""; width: 0.6em; height: 0.6em; border-radius: 50%; background: #52696a }
.motor[aria-pressed="true"]::before { background: var(--bill); box-shadow: 0 0 8px var(--bill) }
