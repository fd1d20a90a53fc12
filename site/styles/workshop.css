/* The workshop. */

.note.loose { border-radius: var(--radius) }

.tray {
  display: grid;
  grid-template-columns: repeat(auto-fill, minmax(52px, 1fr));
  gap: 5px;
  margin-top: 10px;
}

.tray button {
  display: grid;
  place-items: center;
  height: 52px;
  border-radius: 8px;
  background: var(--card);
}

.tray button:hover:enabled { background: var(--accent) }

.cut {
  display: grid;
  height: 160px;
  padding: 8px 14px;
  border-radius: var(--radius);
  background: var(--card);
}

.cut header { display: flex; align-items: center; justify-content: space-between }
.cut label { display: flex; flex-direction: row; align-items: center; justify-content: space-between }
.cut input { width: calc(100% - 3.2rem) }
.slider { display: grid; grid-template-columns: 1fr 2.3rem; align-items: center }
.slider span { font-size: 0.85rem; font-variant-numeric: tabular-nums; text-align: right }

.room .marks {
  display: grid;
  grid-template-columns: 1fr 1fr;
  gap: 5px;
  margin-top: 10px;
  outline: none;
}

.marks li {
  display: grid;
  grid-template-columns: 20px 1fr auto;
  align-items: center;
  gap: 8px;
  margin: 0;
  padding: 3px 3px 3px 8px;
  border-radius: 8px;
  background: var(--card);
}

/* "On an edge" keeps to one line, so that the rows don't jump as a film is dragged. */
.marks li:not(.right) { font-size: 0.75rem; white-space: nowrap }
