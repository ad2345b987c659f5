h2 { font-size: 1.5rem }
p { margin-top: 0.75rem; overflow-wrap: anywhere }
footer { display: flex; flex-wrap: wrap; justify-content: end; gap: 0.5rem }
button { flex-grow: 1 }
.ghost { width: 100% }
