.service { display: flex; gap: .5rem; overflow-wrap: anywhere }
.service :global(svg) { flex: none; margin-top: .2em }
