/* No size here depends on what's shown, so that nothing moves the deck during a drill. */
.drill {
  grid-column: 1 / -1;
  display: grid;
  grid-template: "progress marks stop" / 15rem minmax(0, 1fr) 3.6rem;
  align-items: center;
  gap: 4px 12px;
  padding: 6px 18px;
  border: 1px solid var(--line);
  border-radius: 16px;
  background: var(--panel);
}

.progress { grid-area: progress; display: grid; align-content: center; height: 2.4rem; line-height: 1.2 }
.progress p { margin: 0; font-size: 0.82rem; white-space: nowrap }
.progress b { margin-right: 4px; font: 800 1.05rem / 1.35rem var(--font-heading) }
small { color: var(--faded); font-size: 0.78rem }
.result b { color: var(--duck) }

.count-in span {
  display: inline-block;
  width: 1.7rem;
  border-radius: 7px;
  color: var(--faded);
  font: 800 1.05rem / 1.35rem var(--font-heading);
  text-align: center;
}

.count-in .now { background: var(--duck); color: var(--ink) }
button { grid-area: stop; border: 1px solid var(--duck); background: none; color: var(--duck); font-weight: 700 }

.marks {
  grid-area: marks;
  display: grid;
  grid-template-columns: repeat(8, minmax(0, 1fr));
  grid-auto-rows: calc(26px + 1.7rem);
  margin: 0;
  padding: 0;
  list-style: none;
}

li {
  position: relative;
  display: grid;
  align-content: start;
  justify-items: center;
  margin: 0;
  background: linear-gradient(var(--line) 0 0) 0 12px / 100% 2px no-repeat;
  font-size: 0.78rem;
  line-height: 0.85rem;
  white-space: nowrap;
}

li small { font-size: 0.68rem; line-height: inherit }

.sign {
  display: grid;
  place-content: center;
  box-sizing: border-box;
  width: 24px;
  height: 24px;
  margin-block: 1px;
  border: 2px solid #52777b;
  border-radius: 50%;
  background: var(--panel);
  color: var(--faded);
  font-weight: 700;
}

.next .sign { border-width: 3px; border-color: var(--duck); color: var(--cream); scale: 1.15 }
.good { --tone: #a9e86b }
.near { --tone: var(--bill) }
.bad { --tone: var(--cut) }
.sign:is(.good, .near, .bad) { border-color: var(--tone); background: var(--tone); color: var(--ink) }
.gone { border-style: dashed }

.ball {
  position: absolute;
  z-index: 1;
  top: 13px;
  width: 14px;
  height: 14px;
  border-radius: 50%;
  background: var(--duck);
  translate: -50% -50%;
}

@media (width < 1000px), (height < 500px) {
  .drill { grid-template: "progress stop" "marks marks" / minmax(0, 1fr) auto; column-gap: 0; padding: 4px 10px }
}

/* A phone has no room to spare until it's needed. From then on this stays, so the deck doesn't jump. */
@media (width < 860px), (height < 500px) {
  .unused { display: none }
  .marks { grid-template-columns: repeat(4, minmax(0, 1fr)) }
}
