section { display: grid; gap: 5px }
.listing { display: flex; align-items: center; gap: 4px; margin-right: -6px }

/* One that can only be queued is hollow, to tell it from one that can be bought and one that's barred. */
.unaffordable { background: none; box-shadow: inset 0 0 0 1px #ffffff30 }
.unaffordable:hover { background: #ffffff0d }
.listing .queued { background: #17403f; box-shadow: 0 0 0 1.5px var(--beacon), 0 0 16px #b4fff055 }
#queue-status { color: var(--beacon); white-space: normal }

.gauge { position: relative; height: 8px; margin-block: 6px 4px; border-radius: 4px; background: var(--edge) }
.gauge div { height: 100%; border-radius: 4px; background: var(--primary); transition: width 0.3s }
.gauge i { position: absolute; top: -4px; width: 2px; height: 16px; background: white }
.alarm .gauge div { background: var(--alarm) }
