@import "stet/look";

@palette { color: #fbbf5e }

/* The room is dark, so that the window is the brightest thing on the page. */
html { background: #171528 }

.page {
  --background: #171528;
  --card: #231f3a;
  --popover: #231f3a;
  --accent: #352f55;
  --secondary: #352f55;
  --muted: #352f55;
  --border: #3a3459;
  --foreground: #f4eee4;
  --muted-foreground: #b4accb;
  --gold: #fecf74;
  --mint: #7fe8b4;
  --paper: #f8efdc;
  --ink: #2c2238;
  --radius: 10px;
  --font-heading: "Iowan Old Style", "Palatino Linotype", Georgia, "Liberation Serif", serif;

  color: var(--foreground);
  min-height: 100dvh;
  padding: 0 24px 16px;
  background: radial-gradient(60% 70% at 50% 40%, #352848, transparent) var(--background);
}

.top {
  display: flex;
  align-items: center;
  gap: 4px;
  max-width: 1440px;
  height: 58px;
  margin: auto;
}

.wordmark {
  margin-right: auto;
  text-decoration: none;
  color: var(--gold);
  font: italic var(--wordmark-size, 1.45rem)/1 var(--font-heading);
}

/* The room: the request, the window, and the stack. */

.room {
  display: grid;
  grid-template-columns:
    minmax(285px, 320px) minmax(0, clamp(400px, 100dvh - 266px, 760px)) minmax(270px, 320px);
  justify-content: center;
  gap: 28px;
  --frozen-rows: 100%;
}

.column {
  display: flex;
  flex-direction: column;
  gap: 14px;
  min-width: 0;
}

/* During a gesture on the glass, src/views/scrolling.stet freezes the room's height. What's in it
   neither stretches nor squeezes to fit that, and can't bring on a scroll bar. Each layout says by
   `--frozen-rows` which row takes up the slack. */
.room.frozen {
  grid-template-rows: var(--frozen-rows);
  grid-auto-rows: max-content;
  align-content: start;
  overflow-anchor: none;
}

.frozen > .column > * { flex: none }
.page:has(.frozen) { overflow-y: clip }

/* A long stack and sill scroll past the window. */
.puzzle > .column:has(.in-sight) { position: sticky; top: 8px; align-self: start }

.room section h2 {
  display: flex;
  align-items: baseline;
  justify-content: space-between;
  margin: 0 0 4px;
  font: 600 1.2rem var(--font-heading);
}

.room h2 small {
  color: var(--muted-foreground);
  font: 0.8rem var(--font-sans);
}

.room ul {
  margin: 0;
  padding: 0;
  list-style: none;
}

.aside { margin: 0 0 10px; color: var(--muted-foreground) }

.glass {
  display: block;
  width: 100%;
  aspect-ratio: 1;
}

/* The help. */

.help { width: min(36rem, 100%) }
dialog h2 { font: 600 1.5rem var(--font-heading) }
.help p { color: var(--foreground) }
.help .side-view { min-height: 0; padding-top: 12px }
