.ahead { display: flex; flex: 1 0 auto; flex-direction: column; gap: 6px }
kbd { padding: 0 4px; font-size: 10px; line-height: 1.3 }

/* The list takes the room that's left, and scrolls in it. */
ul { flex: 1 1 0px; min-height: 80px; margin: 0; padding: 2px; overflow-y: auto; list-style: none; scrollbar-width: thin }
li { display: flex; align-items: center; gap: 10px; margin: 0 }
li label { flex: none; gap: 5px; font-size: 12px }

.sighting {
  display: grid;
  flex: 1;
  grid-template-columns: 1fr auto;
  gap: 0 8px;
  padding: 3px 4px;
  border-radius: 6px;
  line-height: 1.2;
  text-align: left;
}

.sighting:hover { background: var(--edge) }
.sighting > :nth-child(even) { text-align: right }

@media (width < 1180px) {
  .ahead { flex: none }
  ul { flex: none; min-height: 0; max-height: 240px }
}
