.note { display: flex; gap: .6rem; padding: .75rem 1rem; border-radius: var(--radius); background: var(--warning-soft) }
.note :global(svg) { flex: none; margin-top: .15rem }
.note p { display: grid; margin: 0; white-space: pre-line }
