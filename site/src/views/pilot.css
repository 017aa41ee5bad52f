/* The height is enough for the longest advice, so that nothing below it jumps. */
.pilot { flex: none; min-height: 104px; line-height: 1.3 }
b { color: #ffe3c2; font: italic 19px/1.3 var(--font-heading) }
.urgent { border-color: var(--alarm); background: #5a1830 }
