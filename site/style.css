@import "stet/look";

@palette { color: #fbbf5e }

/* The room is dark, so that the window is the brightest thing on the page. */
html { background: #171528 }

.page {
  --background: #171528;
  --card: #231f3a;
  --popover: #231f3a;
  --accent: #352f55;
  --secondary: #352f55;
  --muted: #352f55;
  --border: #3a3459;
  --foreground: #f4eee4;
  --muted-foreground: #b4accb;
  --gold: #fecf74;
  --mint: #7fe8b4;
  --paper: #f8efdc;
  --ink: #2c2238;
  --radius: 10px;
  --font-heading: "Iowan Old Style", "Palatino Linotype", Georgia, "Liberation Serif", serif;

  color: var(--foreground);
  min-height: 100dvh;
  padding: 0 24px 16px;
  background: radial-gradient(60% 70% at 50% 40%, #352848, transparent) var(--background);
}

.top {
  display: flex;
  align-items: center;
  gap: 4px;
  max-width: 1440px;
  height: 58px;
  margin: auto;
}

.wordmark {
  margin-right: auto;
  text-decoration: none;
  color: var(--gold);
  font: italic 1.45rem/1 var(--font-heading);
}

/* The room: the request, the window, and the stack. */

.room {
  display: grid;
  grid-template-columns:
    minmax(285px, 320px) minmax(0, clamp(400px, 100dvh - 256px, 760px)) minmax(270px, 320px);
  justify-content: center;
  gap: 28px;
}

.column {
  display: flex;
  flex-direction: column;
  gap: 14px;
  min-width: 0;
}

.room section h2 {
  display: flex;
  align-items: baseline;
  justify-content: space-between;
  margin: 0 0 4px;
  font: 600 1.2rem var(--font-heading);
}

.room h2 small {
  color: var(--muted-foreground);
  font: 0.8rem var(--font-sans);
}

.room ul {
  margin: 0;
  padding: 0;
  list-style: none;
}

.glass {
  display: block;
  width: 100%;
  aspect-ratio: 1;
}

/* The window. The frame is 220 units wide, of which the pane takes 200. */

.frame {
  position: relative;
  aspect-ratio: 1;
  margin-bottom: 12px;
  border-radius: 8px 8px 0 0;
  background: linear-gradient(#4a3550, #5d3f52);
  box-shadow: inset 0 0 0 2px #ffffff14, 0 0 70px #fecf741c;
  transition: box-shadow 1s;
}

.lit .frame {
  box-shadow: inset 0 0 0 2px #fecf7488, 0 0 110px #fecf7470;
}

.frame .glass {
  position: absolute;
  inset: calc(100% / 22);
  width: calc(100% / 1.1);
  box-shadow: 0 0 0 3px #2a1d33, 0 0 22px 4px #ffdca066;
}

.guides {
  position: absolute;
  width: 100%;
  height: 100%;
  cursor: grab;
  touch-action: none;
  user-select: none;
}

.guides:active { cursor: grabbing }

/* A glint crosses the glass as the sign lights. */
@media (prefers-reduced-motion: no-preference) {
  .lit .guides {
    background: linear-gradient(110deg, #fff0 44%, #fff9 50%, #fff0 56%) 0 0 / 400% 100%;
    animation: glint 1.4s ease-out;
  }
}

@keyframes glint { from { background-position: 100% 0 } }

/* This is the sill. */
.frame::after {
  content: "";
  position: absolute;
  inset: 100% -10px auto;
  height: 12px;
  border-radius: 3px;
  background: linear-gradient(#b0826f 35%, #533749 36%);
  box-shadow: 0 6px 12px #0006;
}

/* The side view. It keeps its height while it's closed, so that opening it moves nothing. */

.side-view {
  display: grid;
  grid-template-columns: 100%;
  min-height: 160px;
  padding: 4px 10px 6px;
  border-radius: var(--radius);
  background: #100e1e;
  outline: none;
}

.side-view header {
  display: flex;
  align-items: center;
  justify-content: space-between;
}

.room .side-view h2 {
  gap: 10px;
  margin: 0 4px;
  white-space: nowrap;
}

.invitation {
  display: grid;
  justify-items: center;
  gap: 8px;
  max-width: 18rem;
  margin: auto;
  color: var(--muted-foreground);
  text-align: center;
}

.beam {
  display: block;
  width: 100%;
  height: 70px;
}

.stages {
  display: flex;
  min-height: 48px;
  margin: 3px 0 0;
  padding: 0;
  font-size: 0.78rem;
  line-height: 1.2;
  white-space: nowrap;
}

.stages li {
  display: flex;
  flex: 1;
  flex-direction: column;
  align-items: center;
  min-width: 0;
  margin: 0;
}

.stages b { font-size: 1.2em }
.stages small { color: var(--muted-foreground); font-size: 0.95em }

/* The request. */

.across {
  position: relative;
  overflow: hidden;
  border-radius: var(--radius) var(--radius) 0 0;
}

.facade {
  display: block;
  width: 100%;
  aspect-ratio: 320 / 244;
}

/* This is where paint/house.stet leaves room for the sign. */
.across .glass {
  position: absolute;
  top: calc(100% * 28 / 244);
  left: calc(100% * 20 / 320);
  width: calc(100% * 188 / 320);
}

.note {
  padding: 10px 14px 12px;
  border-radius: 0 0 var(--radius) var(--radius);
  background: var(--paper);
  color: var(--ink);
  font: italic 1.02rem/1.3 var(--font-heading);
  overflow-wrap: anywhere;
}

.note small {
  color: #8a4a44;
  font: 600 0.68rem var(--font-sans);
  letter-spacing: 0.06em;
  text-transform: uppercase;
}

.note h1 {
  margin: 0 0 2px;
  font-size: 1.3rem;
  font-style: normal;
}

.patch {
  display: grid;
  grid-template-columns: 20px 1fr auto 4.5rem;
  align-items: center;
  gap: 8px;
  width: 100%;
  padding: 5px 6px;
  border-radius: 6px;
  font-size: 0.85rem;
  font-variant-numeric: tabular-nums;
  white-space: nowrap;
}

.patch:hover, .patch[aria-pressed="true"] { background: var(--accent) }

.letter {
  border-radius: 50%;
  background: white;
  color: var(--ink);
  font-size: 0.75rem;
  line-height: 20px;
  text-align: center;
}

.wanted, .verdict { color: var(--muted-foreground) }
.reading { font-weight: 600 }
.verdict { text-align: right }
.right .letter { background: var(--mint) }
.right .verdict { color: var(--mint) }

/* The stack. */

.tip, .hint, .cheer {
  margin: 0;
  padding: 12px 14px;
  border-radius: var(--radius);
  background: var(--card);
  font-size: 0.92rem;
  line-height: 1.4;
}

.hint {
  display: flex;
  align-items: center;
  justify-content: space-between;
  gap: 10px;
}

.hint button { flex: none }
.news { outline: none }

/* In a short window, the good news would otherwise be out of sight below the stack. */
.lit .news { position: sticky; bottom: 8px }

.cheer {
  background: linear-gradient(135deg, #ffe7ad, #fbb765);
  color: var(--ink);
}

.cheer p { margin: 0 }

.cheer .button {
  margin-top: 10px;
  background: var(--ink);
  color: var(--paper);
}

.stack-end {
  display: flex;
  align-items: center;
  gap: 8px;
  margin: 6px 8px;
  color: var(--muted-foreground);
  font-size: 0.8rem;
}

.films ul { gap: 5px }

.films li:has([aria-pressed="true"]) {
  border-color: var(--gold);
  background: var(--accent);
}

.film {
  display: flex;
  flex: 1;
  align-items: center;
  justify-content: start;
  gap: 10px;
  background: none;
  line-height: 1.2;
  white-space: nowrap;
}

.film small {
  display: block;
  color: var(--muted-foreground);
}

.swatch {
  flex: none;
  width: 36px;
  height: 36px;
}

.tools {
  display: flex;
  gap: 2px;
}

/* The workshop. */

.note.loose { border-radius: var(--radius) }

.tray {
  display: grid;
  grid-template-columns: repeat(auto-fill, minmax(52px, 1fr));
  gap: 5px;
  margin-top: 10px;
}

.tray button {
  display: grid;
  place-items: center;
  height: 52px;
  border-radius: 8px;
  background: var(--card);
}

.tray button:hover:enabled { background: var(--accent) }

.cut {
  display: grid;
  height: 110px;
  padding: 8px 14px;
  border-radius: var(--radius);
  background: var(--card);
}

.cut header { display: flex; align-items: center; justify-content: space-between }
.cut label { display: flex; flex-direction: row; align-items: center; justify-content: space-between }
.cut input { width: calc(100% - 3.2rem) }
.aside { margin: 0 0 10px; color: var(--muted-foreground) }

.room .marks {
  display: grid;
  grid-template-columns: 1fr 1fr;
  gap: 5px;
  margin-top: 10px;
  outline: none;
}

.marks li {
  display: grid;
  grid-template-columns: 20px 1fr auto;
  align-items: center;
  gap: 8px;
  margin: 0;
  padding: 3px 3px 3px 8px;
  border-radius: 8px;
  background: var(--card);
}

/* The help. */

.help { width: min(36rem, 100%) }
dialog h2 { font: 600 1.5rem var(--font-heading) }
.help p { color: var(--foreground) }
.help .side-view { min-height: 0; padding-top: 12px }

/* On a tablet the request goes above the rest. */
@media (max-width: 1040px) {
  .room {
    grid-template-columns: minmax(0, 560px) 280px;
    gap: 16px 24px;
  }

  .column:first-child {
    display: grid;
    grid-column: span 2;
    grid-template-columns: subgrid;
    gap: inherit;
    align-items: start;
  }

  .request {
    display: grid;
    grid-template-columns: 58% 1fr;
    align-items: center;
    overflow: hidden;
    border-radius: var(--radius);
    background: #3b4a6b;
  }

  .across, .note { border-radius: 0 }
  .note { align-self: stretch; align-content: center }
}

/* On a phone it's all one column, with the window near the top. */
@media (max-width: 700px) {
  .page { padding-inline: 12px }
  .top { height: 48px; gap: 0 }
  .top :is(.button, button) { min-width: 0; width: 38px; padding: 0 }
  .wordmark { font-size: 1.15rem }
  .room { grid-template-columns: 100%; gap: 10px }
  .room > .column { display: contents }
  .request, .tip { order: -1 }
  .request { grid-template-columns: 45% 1fr }
  .tip { padding: 0 4px; background: none; font-size: 0.82rem }
  .patches { order: 1 }
  .tray { grid: auto / auto-flow 52px; overflow-x: auto }
  .note { padding: 6px 10px; font-size: 0.88rem; line-height: 1.15 }
  .note h1 { font-size: 1.05rem }
  .note small { font-size: 0.6rem }
  .side-view { min-height: 0; padding-inline: 4px }
  .invitation { display: flex; align-items: center; font-size: 0.8rem; text-align: left }
  .beam { height: 46px }
  .stages { min-height: 38px; font-size: 0.64rem }

  .lit .news { order: 2 }
  .cheer { display: grid; grid-template-columns: 1fr auto; padding: 8px 12px }
  .cheer .button { grid-area: 1 / 2 / 3; margin: auto 0 auto 8px }
}
