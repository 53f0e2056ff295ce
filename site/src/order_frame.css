hgroup { min-width: 0 }
hgroup p { white-space: pre-line }
h1 .badge { margin-inline-start: .4rem; font-family: var(--font-sans); letter-spacing: 0; vertical-align: middle }
.panel { padding-top: 1.25rem }
