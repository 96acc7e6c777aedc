.steps { display: grid; gap: 1.5rem; padding: 2rem; list-style: none }
.steps li { display: flex; gap: 1rem }
.steps a { font-family: var(--font-heading); font-size: 1.125rem; font-weight: 700 }
.steps p { margin: .25rem 0 0 }
.tick { flex: none; width: 1.5rem; height: 1.5rem; color: var(--input) }
.done .tick { color: var(--success) }
.done a { color: var(--muted-foreground); text-decoration: none }
