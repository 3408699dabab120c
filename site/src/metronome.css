.metronome { display: flex; align-items: center; border-radius: var(--radius); background: var(--ink) }
button { border-color: transparent; background: var(--line); color: var(--cream); touch-action: manipulation }
button[aria-disabled="true"] { opacity: 0.4 }
output { width: 4.4rem; color: var(--faded); font-size: 0.78rem; text-align: center; white-space: nowrap }
b { color: var(--cream); font-size: 0.95rem }
