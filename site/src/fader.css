.mixer { display: grid; grid-template-columns: 1fr auto; gap: 8px }

.fader {
  display: flex;
  align-items: center;
  gap: 14px;
  padding: 0 16px;
  border-radius: 12px;
  background: var(--ink);
  cursor: pointer;
  touch-action: none;
}

.slot {
  position: relative;
  flex: 1;
  height: 6px;
  border-radius: 3px;
  background: repeating-linear-gradient(90deg, #52696a 0 2px, #1d3437 2px 12px);
}

.knob {
  position: absolute;
  top: -17px;
  left: calc(100% - 68px);
  width: 68px;
  border-radius: 8px;
  background: var(--duck);
  color: var(--ink);
  font-weight: 800;
  line-height: 40px;
  text-align: center;
  transition: left 40ms linear;
}

.closed .knob { left: 0; background: var(--cut) }
.modes { display: grid; gap: 4px }

.modes button {
  min-height: 28px;
  padding: 0 12px;
  border: 0;
  background: #0a1a1d1a;
  color: var(--ink);
  font-size: 0.8rem;
}

.modes button[aria-pressed="true"] { background: var(--ink); color: var(--cream) }
