.findings { border-top: 4px solid var(--primary) }
.short { border-top-color: var(--warning-mark) }
.short .eyebrow { color: var(--warning) }

/* A note may name thousands of pairs. */
@media screen { .note { max-height: 12rem; overflow-y: auto } }
