/* The request. */

.across {
  position: relative;
  overflow: hidden;
  border-radius: var(--radius) var(--radius) 0 0;
}

.facade {
  display: block;
  width: 100%;
  aspect-ratio: 320 / 244;
}

/* This is where paint/house.stet leaves room for the sign. */
.across .glass {
  position: absolute;
  top: calc(100% * 28 / 244);
  left: calc(100% * 20 / 320);
  width: calc(100% * 188 / 320);
}

.note {
  padding: 10px 14px 12px;
  border-radius: 0 0 var(--radius) var(--radius);
  background: var(--paper);
  color: var(--ink);
  font: italic 1.02rem/1.3 var(--font-heading);
  overflow-wrap: anywhere;
}

.note small {
  color: #8a4a44;
  font: 600 0.68rem var(--font-sans);
  letter-spacing: 0.06em;
  text-transform: uppercase;
}

.note h1 {
  margin: 0 0 2px;
  font-size: 1.3rem;
  font-style: normal;
}

.patch {
  display: grid;
  grid-template-columns: 20px 1fr auto 4.5rem;
  align-items: center;
  gap: 8px;
  width: 100%;
  padding: 5px 6px;
  border-radius: 6px;
  font-size: 0.85rem;
  font-variant-numeric: tabular-nums;
  white-space: nowrap;
}

.patch:hover, .patch[aria-pressed="true"] { background: var(--accent) }

.letter {
  border-radius: 50%;
  background: white;
  color: var(--ink);
  font-size: 0.75rem;
  line-height: 20px;
  text-align: center;
}

.wanted, .verdict { color: var(--muted-foreground) }
.reading { font-weight: 600 }
.verdict { text-align: right }
.right .letter { background: var(--mint) }
.right .verdict { color: var(--mint) }
