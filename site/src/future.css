.future h2 { color: var(--leaf); font-size: 1rem }
.future label { display: flex; align-items: center; gap: 0.7rem; margin: 0.2rem 0 0; font-size: 0.88rem }
.future input { flex: 1; width: 0 }
