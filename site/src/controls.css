.advice { flex-basis: 100%; font-size: 0.95rem }
.advice strong { color: var(--alarm) }

.gauge span { color: var(--faint); font-size: 0.8rem }
.gauge div { display: flex; gap: 3px }
.gauge i {
  width: 13px;
  height: 13px;
  border-radius: 50%;
  background: radial-gradient(circle at 40% 35%, #ffd45e, #ff6a1f 70%);
  box-shadow: 0 0 7px #ff6a1f99;
}
.gauge i.spent { background: var(--rule); box-shadow: none }

/* Advice that wraps mustn't resize the island in the middle of a drag. */
@media (max-width: 72rem) {
  .advice { min-height: 2lh }
}

@media (max-width: 36rem) {
  /* Longer advice mustn't push the buttons from under a thumb. */
  .advice { order: 1 }
}
