.bridge {
  display: grid;
  /* The course has room for two latitudes with their tenths, on one line. */
  grid-template-columns: 4fr minmax(204px, 3fr);
  gap: 8px 16px;
  align-items: start;
  width: min(100%, 680px);
  margin-inline: auto;
}

.sky {
  position: relative;
  height: 10px;
  margin-top: 7px;
  border-radius: 5px;
  background: linear-gradient(90deg, #fff0b8 16.6%, #f6a05e 16.7%, #d0608a, #65489f 83.3%, #223272 83.4%);
}

.sky i {
  position: absolute;
  top: -4px;
  width: 18px;
  height: 18px;
  translate: -50%;
  border: 3px solid var(--ink);
  border-radius: 50%;
  background: white;
}

.course input { display: block; width: 100%; height: 24px; min-height: 0; margin: 0 }
.segmented, .timekeeping { display: flex; width: 100% }
.timekeeping { gap: 6px }
button { flex: 1 1 0; padding-inline: 4px; white-space: nowrap }

/* Hurry lights up while it's on, in a color that can't be taken for Play's. */
.timekeeping [aria-pressed="true"] { background: var(--beacon); box-shadow: 0 0 16px #b4fff088; color: var(--ink); font-weight: 700 }

@media (width < 900px) {
  .bridge { grid-template-columns: 1fr }
}
