.outcome { overflow-wrap: anywhere }
.outcome :global(p) { margin: 0 }
.effect, .refusal { margin: 0 }
