section { display: grid; gap: 5px }
.listing { display: flex; align-items: center; gap: 4px; margin-right: -6px }

.gauge { position: relative; height: 8px; margin-block: 6px 4px; border-radius: 4px; background: var(--edge) }
.gauge div { height: 100%; border-radius: 4px; background: var(--primary); transition: width 0.3s }
.gauge i { position: absolute; top: -4px; width: 2px; height: 16px; background: white }
.alarm .gauge div { background: var(--alarm) }
