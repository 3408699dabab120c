.segmented { background: var(--ink) }
.segmented button, .beat { border-color: transparent; background: none; color: var(--faded) }
.beat { background: var(--line); color: var(--cream) }
button[aria-pressed="true"] { background: var(--cream); color: var(--ink) }
.set { min-width: 11em; font-weight: 700 }

@media (width < 860px) {
  .set { order: -1 }
  .segmented { flex: 1 0 60% }
  .segmented button { flex: 1 }
}

@media (width < 480px) {
  button, .segmented button { min-height: 34px; padding-inline: 9px; font-size: 0.78rem }
  .set { min-width: 0 }
}
