[role="status"] { flex-basis: 100% }
h2 { color: var(--leaf); font: 600 1.5rem/1.3 var(--font-heading) }
p { font-size: 0.95rem }
input { flex: 1 1 10rem; width: auto }
