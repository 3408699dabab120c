.book { grid-column: 1 / -1; display: grid; grid-template-columns: repeat(12, minmax(0, 1fr)); gap: 8px }

.book > p { grid-column: 1 / -1; margin: 0; color: var(--faded); font-size: 0.92rem }
.book > p b { color: var(--cream) }

.tile {
  display: grid;
  align-content: start;
  justify-items: center;
  gap: 2px;
  padding: 12px 2px 7px;
  border: 1px solid var(--line);
  border-radius: 12px;
  background: var(--panel);
  color: var(--cream);
  font-size: 0.8rem;
  white-space: nowrap;
  cursor: pointer;
}

.tile:hover { background: #173f47 }
.tile[aria-pressed="true"] { border-color: var(--duck); box-shadow: 0 0 0 1px var(--duck) }
.tile small { color: var(--faded); font-size: 0.75rem }
.tile .landed { color: var(--duck); font-weight: 700 }
.tile .fastest { color: #c3f591 }
.picture { flex: none; --line-width: 2.2px; width: 64px; height: 32px; margin-bottom: 6px; overflow: visible }

.lesson { display: grid; align-content: center; gap: 7px }
.lesson header { display: flex; align-items: center; flex-wrap: wrap; gap: 6px 8px }
.lesson h2 { margin-right: auto }
h2 { margin: 0; color: var(--cream); font-size: 1.35rem; font-weight: 800 }
.lesson button { border: 1px solid var(--duck); background: none; color: var(--duck); font-weight: 700 }
.lesson button:hover { background: #ffd23f22 }
.lesson p { margin: 0; color: var(--faded); font-size: 0.92rem }

.practice { display: flex; flex-wrap: wrap; align-items: center; gap: 6px 12px }
.best { color: var(--faded); font-size: 0.82rem; white-space: nowrap }
.best b { color: var(--duck) }

.checklist { display: grid; grid-template-columns: 2.8rem 1fr; align-items: baseline; font-size: 0.82rem }
.checklist ul { display: flex; flex-wrap: wrap; gap: 5px; margin: 0; padding: 0; list-style: none }
.checklist li { margin: 0; padding: 2px 9px; border-radius: 99px; background: #ffffff14 }
.checklist .met { background: #a9e86b24; color: #c3f591 }
.checklist .missed { background: #ff62572b; color: #ffb3ad }

@media (width < 1150px) {
  .book { grid-template-columns: repeat(6, minmax(0, 1fr)) }
}

@media (width < 640px) {
  .book { grid-template-columns: repeat(3, minmax(0, 1fr)) }
}
