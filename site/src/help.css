.help { width: min(44rem, 100% - 1.5rem); max-width: none }
h2 { outline: none }
h3 { color: var(--lava); font: 600 1.1rem/1.5 var(--font-heading) }
section:nth-child(n + 3) h3 { color: var(--leaf) }

.lessons {
  display: grid;
  grid-template-columns: repeat(auto-fit, minmax(min(16rem, 100%), 1fr));
  gap: 1rem 1.75rem;
  font-size: 0.92rem;
}

.ahead { grid-column: 1 / -1 }
