.lenses { grid-area: island; place-self: start; z-index: 1; margin: 0.9rem }
.lenses p { max-width: 8rem; margin: 0.4rem 0.3rem; font-size: 0.82rem }
.segmented { background: var(--glass) }
.segmented [aria-pressed="true"] { background: #ffffff26 }

@media (max-width: 56rem) {
  .lenses { grid-area: lenses; place-self: center; margin: 0 0 0.9rem; text-align: center }
  .lenses p { max-width: none }
}
