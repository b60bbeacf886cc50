.outcome { overflow-wrap: anywhere }
.outcome :global(p) { margin: 0 }
