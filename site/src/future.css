.future h2 { color: var(--leaf); font-size: 1rem }
.future label { display: flex; align-items: center; gap: 0.7rem; margin: 0.2rem 0 0; font-size: 0.88rem }
.future input { flex: 1; width: 0 }

/* This is the color of the marks on the map. */
.future p { color: #d9b3ff; font-size: 0.88rem }
