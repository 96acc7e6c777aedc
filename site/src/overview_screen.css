.stats { grid-template-columns: repeat(auto-fit, minmax(8rem, 1fr)) }
.nominations { display: grid; gap: .625rem; padding: 0; list-style: none }

.nomination {
  position: relative;
  display: grid;
  grid-template-columns: minmax(0, 3fr) minmax(0, 5fr) minmax(0, 4fr);
  gap: .75rem 2rem;
  align-items: center;
  padding: 1rem 1.25rem;
}

.nomination h2 { margin: 0; font-family: var(--font-heading); font-size: 1.0625rem; overflow-wrap: anywhere }
.nomination h2 a { color: inherit; text-decoration: none }
.nomination h2 a::after { content: ""; position: absolute; inset: 0 }
.nomination:hover { border-color: var(--input) }
.outlook p { margin: .375rem 0 0 }
.withdrawn { color: var(--muted-foreground) }

@media (max-width: 52rem) {
  .nomination { grid-template-columns: minmax(0, 1fr) }
}
