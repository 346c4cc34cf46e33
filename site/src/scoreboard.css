.timeline ol { display: flex; align-items: end; gap: 3px }
.timeline li {
  flex: 1;
  display: grid;
  place-items: end center;
  margin: 0;
  border-radius: 5px 5px 2px 2px;
  background: #ff8a3d38;
  color: #ffd9bd;
  font-size: 0.68rem;
}
.timeline li.past { background: #ffffff12; color: var(--faint) }
.timeline li[aria-current="true"] { background: var(--lava); color: #2a0f0a; font-weight: 700 }

.total { font: 600 2rem/1 var(--font-heading) }
.score .forecast { margin-inline-start: auto; color: var(--lava) }
.score li { display: flex; align-items: center; gap: 0.7rem; margin: 0.35rem 0 0; font-size: 1.2rem }
.score li div { flex: 1; display: grid; line-height: 1.25 }
.tally, .points { color: var(--foreground); font-size: 0.92rem; font-variant-numeric: tabular-nums }

.prize-land { color: #c9bfb4 }
.prize-old_forest { color: #4fc7a0 }
.prize-butterflies { color: #bfe3ff }
.prize-honeycreepers { color: #ff6258 }

.goal { display: flex; margin-top: 0.5rem }
.best { margin-inline-start: auto }
.score .goal small { color: var(--leaf) }
