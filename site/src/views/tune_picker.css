.tunes { display: flex; flex-wrap: wrap; gap: 0.4rem }
.tunes button { border-radius: 1rem }
.tunes [aria-pressed="true"] { color: var(--ink); background: var(--hide) }
