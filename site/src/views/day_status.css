.waiting { border: 1px dashed var(--warning-mark); background: var(--warning-soft); color: var(--warning) }
.add { border: 1px solid var(--border); background: var(--card) }
.waiting:hover, .add:hover { background: var(--accent) }
