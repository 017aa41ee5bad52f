.stores { display: grid; grid-template-columns: 6fr 6fr 4fr; gap: 6px; padding-inline: 12px }
dt { display: flex; align-items: center; gap: 5px; color: inherit; font-size: 12px }
dd { line-height: 1.15 }
.amount { font-size: 24px; font-weight: 600 }
