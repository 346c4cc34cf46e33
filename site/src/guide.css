.plants ol { display: grid; grid-template-columns: repeat(4, 1fr); gap: 0.25rem }
.plants li { display: grid; justify-items: center; margin: 0; font-size: 0.88rem; line-height: 1.3 }
.plant { display: grid; justify-items: center; padding: 0 0.3rem 0.1rem; border-radius: var(--radius) }
.plant:hover, .plant[aria-pressed="true"] { background: var(--rule) }
.plant[aria-pressed="true"] { color: var(--leaf) }
.plants canvas { width: 60px; height: 64px }

.notes { min-height: 6.6rem }
.notes p { color: var(--faint); font-size: 0.88rem; line-height: 1.35 }
