.ahead { display: grid; gap: 4px }

.sighting {
  display: grid;
  grid-template-columns: 1fr auto;
  gap: 0 8px;
  padding: 4px 6px;
  border-radius: 6px;
  line-height: 1.2;
  text-align: left;
}

.sighting:hover { background: var(--edge) }
.sighting > :nth-child(even) { text-align: right }
