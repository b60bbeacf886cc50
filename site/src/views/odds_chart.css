[data-level="reduced"] { --grade: var(--success-mark) }
[data-level="normal"] { --grade: var(--primary-text) }
[data-level="tightened"] { --grade: var(--destructive) }

svg { width: 100%; height: auto }
line { stroke: var(--border) }
.cursor { stroke: var(--muted-foreground); stroke-dasharray: 3 3 }
text { fill: var(--muted-foreground); font-size: 9px }
polyline { fill: none; stroke: var(--grade); stroke-width: 2; stroke-linejoin: round }
circle { fill: var(--grade); stroke: var(--card) }

.odds { display: flex; justify-content: space-between; margin: 0 }

@media (width < 40rem) {
  text { font-size: 13px }
}
