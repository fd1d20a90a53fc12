/* The stack. */

.tip, .hint, .cheer {
  margin: 0;
  padding: 12px 14px;
  border-radius: var(--radius);
  background: var(--card);
  font-size: 0.92rem;
  line-height: 1.4;
}

.hint {
  display: flex;
  align-items: center;
  justify-content: space-between;
  gap: 10px;
}

.hint button { flex: none }
.news { outline: none }
.foot { display: flex; flex-direction: column; gap: inherit }

/* In a short window, the good news would otherwise be out of sight below the stack. The tools rise
   with it, so that it doesn't hide them. */
.lit .foot {
  position: sticky;
  bottom: 8px;
  gap: 6px;
  border-radius: var(--radius);
  background: var(--background);
  box-shadow: 0 0 8px 6px var(--background);
}

.cheer {
  background: linear-gradient(135deg, #ffe7ad, #fbb765);
  color: var(--ink);
}

.cheer p { margin: 0 }

.cheer .button {
  margin-top: 10px;
  background: var(--ink);
  color: var(--paper);
}

.stack-end {
  display: flex;
  align-items: center;
  gap: 8px;
  margin: 6px 8px;
  color: var(--muted-foreground);
  font-size: 0.8rem;
}

.films ul { gap: 5px; min-height: 0 }

.films, .sill { outline: none }

:is(.films, .sill) li:has([aria-pressed="true"]) {
  border-color: var(--gold);
  background: var(--accent);
}

.film {
  display: flex;
  flex: 1;
  align-items: center;
  justify-content: start;
  gap: 10px;
  background: none;
  line-height: 1.2;
  white-space: nowrap;
}

.film small {
  display: block;
  color: var(--muted-foreground);
}

.swatch {
  flex: none;
  width: 36px;
  height: 36px;
}

/* A row with a third button has to fit the narrowest column. */
.films li:has(.to-sill) { gap: 0; padding-right: 2px }
.films li:has(.to-sill) .icon { width: 32px; min-width: 0 }

/* With a padlock there isn't always room, and then the buttons give way to the name. */
.films li:has(.padlock) { padding-left: 0 }
.films li:has(.padlock) .film { flex: 1 0 112px; gap: 8px }
.films li:has(.padlock) .icon { flex: 0 1 auto; min-width: 24px; padding-inline: 0 }

.padlock { color: var(--muted-foreground) }
.padlock.locked { color: var(--gold) }

.to-sill {
  flex: none;
  width: 48px;
  padding: 0 2px;
  font-size: 0.72rem;
  line-height: 1.15;
  white-space: normal;
}

.hooks {
  display: flex;
  align-items: center;
  gap: 8px;
  height: 34px;
  margin: 5px 0 0;
  padding: 0 12px;
  border: 1px dashed var(--border);
  border-radius: var(--radius);
  color: var(--muted-foreground);
  font-size: 0.8rem;
}

.hook { width: 12px; fill: none; stroke: var(--gold); stroke-width: 1.6; stroke-linecap: round }

/* The sill's films lie on a ledge like the window's own. */
.sill ul {
  display: grid;
  gap: 5px;
  padding-bottom: 12px;
  background: linear-gradient(#b0826f 35%, #533749 36%) bottom / 100% 7px no-repeat;
}

.sill li {
  display: flex;
  align-items: center;
  margin: 0;
  padding: 4px 8px;
  border: 1px solid var(--border);
  border-radius: var(--radius);
  background: var(--card);
}

.sill .small { border: 1px solid #6b6294 }
.sill .aside { margin: 4px 0 0; font-size: 0.8rem }

.tools {
  display: flex;
  gap: 2px;
}
