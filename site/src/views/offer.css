.offer > div { display: grid; justify-items: start; gap: 0.25rem; overflow-wrap: anywhere }
p { margin: 0 }
button { margin-top: 0.25rem }
