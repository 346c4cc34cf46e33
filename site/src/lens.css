.lenses { grid-area: island; place-self: start; z-index: 1; margin: 0.9rem; pointer-events: none }
.lenses p { max-width: 8rem; margin: 0.4rem 0.3rem; font-size: 0.82rem }
.segmented { background: var(--glass); pointer-events: auto }
.segmented button { padding-inline: 0.55rem }
.segmented [aria-pressed="true"] { background: #ffffff26 }

@media (56rem < width < 80rem) {
  .lenses {
    grid-area: lenses;
    place-self: stretch;
    display: flex;
    flex-wrap: wrap;
    align-items: center;
    gap: 0.5rem;
    margin: 0;
    padding: 0 1.25rem 0.6rem;
    border-inline-start: 1px solid var(--rule);
    background: var(--glass);
  }

  .lenses p { max-width: none; margin: 0; line-height: 1.2 }
  .segmented { flex: none; background: #ffffff0d }
}

@media (max-width: 56rem) {
  .lenses { grid-area: lenses; place-self: center; margin: 0 0 0.9rem; text-align: center }
  .lenses p { max-width: none }
}
