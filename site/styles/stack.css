/* The stack. */

.tip, .hint, .cheer {
  margin: 0;
  padding: 12px 14px;
  border-radius: var(--radius);
  background: var(--card);
  font-size: 0.92rem;
  line-height: 1.4;
}

.hint {
  display: flex;
  align-items: center;
  justify-content: space-between;
  gap: 10px;
}

.hint button { flex: none }
.news { outline: none }

/* In a short window, the good news would otherwise be out of sight below the stack. */
.lit .news { position: sticky; bottom: 8px }

.cheer {
  background: linear-gradient(135deg, #ffe7ad, #fbb765);
  color: var(--ink);
}

.cheer p { margin: 0 }

.cheer .button {
  margin-top: 10px;
  background: var(--ink);
  color: var(--paper);
}

.stack-end {
  display: flex;
  align-items: center;
  gap: 8px;
  margin: 6px 8px;
  color: var(--muted-foreground);
  font-size: 0.8rem;
}

.films ul { gap: 5px }

.films li:has([aria-pressed="true"]) {
  border-color: var(--gold);
  background: var(--accent);
}

.film {
  display: flex;
  flex: 1;
  align-items: center;
  justify-content: start;
  gap: 10px;
  background: none;
  line-height: 1.2;
  white-space: nowrap;
}

.film small {
  display: block;
  color: var(--muted-foreground);
}

.swatch {
  flex: none;
  width: 36px;
  height: 36px;
}

.tools {
  display: flex;
  gap: 2px;
}
