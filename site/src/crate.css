.segmented { background: var(--ink) }
.segmented button, .beat { border-color: transparent; background: none; color: var(--faded) }
.beat { border-color: var(--line); background: var(--panel); color: var(--cream) }
button[aria-pressed="true"] { background: var(--cream); color: var(--ink) }
.set { min-width: 11em; font-weight: 700 }
