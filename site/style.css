@import "stet/look";

@palette { color: #ff7a33; gray: cool }

:root {
  --font-heading: "Iowan Old Style", "Palatino Linotype", Palatino, Georgia, serif;
  --radius: 10px;
  --ocean: #082338;
  --glass: #061a2acc;
  --rule: #ffffff1f;
  --faint: #a5bdca;
  --lava: #ff8a3d;
  --alarm: #ffb199;
  --leaf: #a6e07a;
}

body { margin: 0; background: var(--ocean) }
:where(.masthead, .controls, .panel) :is(h1, h2, p) { margin: 0 }

.game {
  display: grid;
  grid-template: "island header" auto "island panel" minmax(0, 1fr) "controls panel" auto / minmax(0, 1fr) 21.5rem;
  height: 100dvh;
  min-height: 30rem;
  background: radial-gradient(ellipse at 38% 44%, #14607f, #0c3a58 42%, var(--ocean) 80%);
}

.controls {
  grid-area: controls;
  justify-self: center;
  display: flex;
  flex-wrap: wrap;
  align-items: center;
  justify-content: space-between;
  gap: 0.5rem 1rem;
  width: min(47rem, 100% - 1.5rem);
  margin-bottom: 0.9rem;
  padding: 0.7rem 1rem;
  border: 1px solid var(--rule);
  border-radius: 16px;
  background: var(--glass);
}

.actions { display: flex; gap: 0.4rem }

/* A high-contrast theme doesn't replace a chosen button's colors, so none of ours may reach one. */
@media (forced-colors: active) {
  button[aria-pressed="true"] { background: Highlight !important; color: HighlightText !important }
}

.gain { color: var(--leaf) }
.loss { color: var(--alarm) }

.masthead, .panel { padding-inline: 1.25rem; border-inline-start: 1px solid var(--rule); background: var(--glass) }

.masthead { grid-area: header; padding-block: 1rem 0.6rem }
.masthead h1 { font: 600 1.7rem/1.2 var(--font-heading) }
.masthead p { margin-block: 0.25rem 0.4rem; font-size: 0.88rem; line-height: 1.35 }
.masthead em { color: var(--leaf) }

/* A notice takes the first line's place, so that the island doesn't move in mid-drag when it goes. */
.lead { display: grid }
.lead p { grid-area: 1 / 1 }
.lead p:not(:last-child) { visibility: hidden }
.lead [role="alert"] { align-content: center; padding-inline: 0.5rem; border-radius: 6px; background: var(--alarm); color: #2a0f0a }

.tools { display: flex; align-items: center; margin-inline-end: -0.5rem }
.island-number { flex: 1; color: var(--faint); font-size: 0.88rem }

dialog { background: #0b2538 }
dialog h2 { font: 600 1.5rem/1.2 var(--font-heading) }

.panel { grid-area: panel; overflow-y: auto }
.panel section { padding-block: 0.75rem; border-top: 1px solid var(--rule) }
.panel header { display: flex; align-items: baseline; justify-content: space-between; gap: 0.7rem; margin-bottom: 0.3rem }
.panel h2 { font: 600 1.1rem/1.3 var(--font-heading) }
.panel small { color: var(--faint); font-size: 0.78rem }
.panel :is(ol, ul) { margin: 0; padding: 0; list-style: none }

/* Here the map's corner has no room for the view buttons. */
@media (width < 80rem) {
  .game { grid-template: "island header" auto "island lenses" auto "island panel" minmax(0, 1fr) "controls panel" auto / minmax(0, 1fr) 21.5rem }
}

@media (max-width: 56rem) {
  .game {
    grid-template: "header" "island" min(84vw, 75dvh) "controls" "lenses" "panel" 1fr / minmax(0, 1fr);
    height: auto;
    min-height: 100dvh;
    background: radial-gradient(circle at 50% 16rem, #14607f, #0c3a58 14rem, var(--ocean) 30rem);
  }

  .masthead, .panel { border: none }
  .masthead { padding-block: 0.7rem 0; background: none }
  .panel { display: flex; flex-direction: column }
  .panel .future { order: -2 }
  .panel .notes { order: -1 }
}

@media (max-width: 36rem) {
  .actions { flex-basis: 100%; flex-wrap: wrap }
  .actions .primary { flex: 1 }
}
