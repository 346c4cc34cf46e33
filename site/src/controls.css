.advice { flex-basis: 100%; font-size: 0.95rem }
.advice strong { color: var(--alarm) }

/* The heading shares the gauge's first line, so the island keeps its size as the words change. */
.standing { flex: 1 1 auto; display: grid; min-width: 15.5rem }
.standing > * { grid-area: 1 / 1 }
.heading { place-self: start end; font-size: 0.88rem; font-weight: 600; font-variant-numeric: tabular-nums }

.gauge span { color: var(--faint); font-size: 0.8rem }
.gauge div { display: flex; gap: 3px }
.gauge i {
  width: 13px;
  height: 13px;
  border-radius: 50%;
  background: radial-gradient(circle at 40% 35%, #ffd45e, #ff6a1f 70%);
  box-shadow: 0 0 7px #ff6a1f99;
}
.gauge i.spent { background: var(--rule); box-shadow: none }

@media (width > 72rem) {
  .standing { flex-basis: 0; grid-template-columns: minmax(0, 1fr) auto }
  .standing .heading { grid-column: 2; align-self: center }
}

/* Advice that wraps mustn't resize the island in the middle of a drag. */
@media (max-width: 72rem) {
  .advice { min-height: 2lh }
}

@media (max-width: 36rem) {
  /* Longer advice mustn't push the buttons from under a thumb. */
  .advice { order: 1 }
}
