.new-part { overflow-wrap: anywhere }
.new-part :global(p) { margin: 0 }
