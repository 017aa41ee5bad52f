.help { width: min(100% - 24px, 760px); max-width: none }
h3 { margin: 0; font: 25px var(--font-heading) }
h3, b { color: #ffe3c2 }
.pages { display: flex; flex-wrap: wrap; gap: 16px 32px; margin-top: 12px }
.stack { flex: 1 1 320px }
