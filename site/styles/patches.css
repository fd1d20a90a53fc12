/* The patches' rows. The workshop's list has these letters too. */

.patch {
  display: grid;
  grid-template-columns: 20px 1fr auto 4.5rem;
  align-items: center;
  gap: 8px;
  width: 100%;
  padding: 5px 6px;
  border-radius: 6px;
  font-size: 0.85rem;
  font-variant-numeric: tabular-nums;
  white-space: nowrap;
}

.patch:hover, .patch[aria-pressed="true"] { background: var(--accent) }

.letter {
  border-radius: 50%;
  background: white;
  color: var(--ink);
  font-size: 0.75rem;
  line-height: 20px;
  text-align: center;
}

.wanted, .verdict { color: var(--muted-foreground) }
.reading { font-weight: 600 }
.verdict { text-align: right }
.right .letter { background: var(--mint) }
.right .verdict { color: var(--mint) }
