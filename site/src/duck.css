.duck { display: grid; grid-template-columns: 116px minmax(0, 1fr); align-items: center; gap: 10px }
.duck svg { align-self: end; width: 100%; height: auto; margin-bottom: -14px }
.feathers { fill: var(--duck) }
.bill { fill: var(--bill) }
.eye { fill: var(--ink) }
.head { transform-origin: 54px 84px; transition: rotate 70ms }
.jaw { fill: #db6a12; transform-origin: 80px 63px; transition: rotate 50ms }
.headband { fill: none; stroke: var(--cut); stroke-width: 9; stroke-linecap: round }
.earcup { fill: var(--ink); stroke: var(--cut); stroke-width: 6 }
.emblem .feathers { fill: #f7b916 }
.wing { fill: none; stroke: var(--bill); stroke-width: 3; stroke-linecap: round }

.remark {
  position: relative;
  margin: 0;
  padding: 12px 8px;
  border-radius: 14px;
  background: var(--cream);
  color: var(--ink);
  font: 800 1.05rem / 1.2 var(--font-heading);
  text-align: center;
}

.remark::before {
  content: "";
  position: absolute;
  top: calc(50% - 8px);
  right: 100%;
  border: 8px solid transparent;
  border-right-color: var(--cream);
}

@media (prefers-reduced-motion: reduce) {
  .head { rotate: none !important }
}

@media (width < 1100px) {
  .duck { grid-template-columns: 60px minmax(0, 1fr) }
  .duck svg { margin-bottom: 0 }
}
