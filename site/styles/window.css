/* The window. The frame is 220 units wide, of which the pane takes 200. */

.frame {
  position: relative;
  aspect-ratio: 1;
  margin-bottom: 12px;
  border-radius: 8px 8px 0 0;
  background: linear-gradient(#4a3550, #5d3f52);
  box-shadow: inset 0 0 0 2px #ffffff14, 0 0 70px #fecf741c;
  transition: box-shadow 1s;
}

.lit .frame {
  box-shadow: inset 0 0 0 2px #fecf7488, 0 0 110px #fecf7470;
}

.frame .glass {
  position: absolute;
  inset: calc(100% / 22);
  width: calc(100% / 1.1);
  box-shadow: 0 0 0 3px #2a1d33, 0 0 22px 4px #ffdca066;
}

.guides {
  position: absolute;
  width: 100%;
  height: 100%;
  cursor: grab;
  touch-action: none;
  user-select: none;
}

.guides:active { cursor: grabbing }

/* A glint crosses the glass as the sign lights. */
@media (prefers-reduced-motion: no-preference) {
  .lit .guides {
    background: linear-gradient(110deg, #fff0 44%, #fff9 50%, #fff0 56%) 0 0 / 400% 100%;
    animation: glint 1.4s ease-out;
  }
}

@keyframes glint { from { background-position: 100% 0 } }

/* This is the sill. */
.frame::after {
  content: "";
  position: absolute;
  inset: 100% -10px auto;
  height: 12px;
  border-radius: 3px;
  background: linear-gradient(#b0826f 35%, #533749 36%);
  box-shadow: 0 6px 12px #0006;
}

/* The side view. It keeps its height while it's closed, so that opening it moves nothing. */

.side-view {
  display: grid;
  grid-template-columns: 100%;
  min-height: 160px;
  padding: 4px 10px 6px;
  border-radius: var(--radius);
  background: #100e1e;
  outline: none;
}

/* Its button is taller for a finger. */
@media (pointer: coarse) { .side-view { min-height: 168px } }

.side-view header {
  display: flex;
  align-items: center;
  justify-content: space-between;
}

.room .side-view h2 {
  gap: 10px;
  margin: 0 4px;
  white-space: nowrap;
}

.invitation {
  display: grid;
  justify-items: center;
  gap: 8px;
  max-width: 18rem;
  margin: auto;
  color: var(--muted-foreground);
  text-align: center;
}

/* small_screens.css sets these variables for a phone. */

.beam {
  display: block;
  width: 100%;
  height: var(--beam-height, 70px);
}

.stages {
  display: flex;
  min-height: var(--stages-height, 48px);
  margin: 3px 0 0;
  padding: 0;
  font-size: var(--stages-font-size, 0.78rem);
  line-height: 1.2;
  white-space: nowrap;
}

.stages li {
  display: flex;
  flex: 1;
  flex-direction: column;
  align-items: center;
  min-width: 0;
  margin: 0;
}

.stages b { font-size: 1.2em }
.stages small { color: var(--muted-foreground); font-size: 0.95em }
