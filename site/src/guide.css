.plants ol { display: grid; grid-template-columns: repeat(4, 1fr); gap: 0.25rem }
.plants li { display: grid; justify-items: center; margin: 0; font-size: 0.88rem; line-height: 1.3 }
.plants canvas { width: 60px; height: 64px }

.notes { min-height: 6.6rem }
.notes p { color: var(--faint); font-size: 0.88rem; line-height: 1.35 }
