/* Each layout here builds on those before it. */

/* On a tablet the request goes above the rest. */
@media (max-width: 1040px) {
  .room {
    grid-template-columns: minmax(0, 560px) 280px;
    gap: 16px 24px;

    /* The request's row keeps its height, so that the glass below it stays put. */
    --frozen-rows: auto minmax(0, 1fr);
  }

  .column:first-child {
    display: grid;
    grid-column: span 2;
    grid-template-columns: subgrid;
    gap: inherit;
    align-items: start;
  }

  .request {
    display: grid;
    grid-template-columns: 58% 1fr;
    align-items: center;
    overflow: hidden;
    border-radius: var(--radius);
    background: #3b4a6b;
  }

  .across, .note { border-radius: 0 }
  .note { align-self: stretch; align-content: center }
}

/* On a narrow screen it's all one column, with the window near the top. */
@media (max-width: 700px) {
  .page { padding-inline: 12px }
  .top { height: auto; min-height: 48px; gap: 0 }

  .room {
    grid-template-columns: 100%;
    gap: 10px;

    /* Each part has a row of its own, and none of them takes up the slack. */
    --frozen-rows: none;
  }

  .room > .column { display: contents }
  .tip { padding: 0 4px; background: none; font-size: 0.82rem }
  .patches { order: 1 }
  .tray { grid: auto / auto-flow 52px; overflow-x: auto }
  .note { padding: 6px 10px; font-size: 0.88rem; line-height: 1.15 }
  .note h1 { font-size: 1.05rem }
  .note small { font-size: 0.6rem }
  .side-view { min-height: 0; padding-inline: 4px }
  .invitation { display: flex; align-items: center; font-size: 0.8rem; text-align: left }
  .cheer { display: grid; grid-template-columns: 1fr auto; padding: 8px 12px }
  .cheer .button { grid-area: 1 / 2 / 3; margin: auto 0 auto 8px }
}

/* A phone, held either way, has a narrow top bar and a small side view. A puzzle's glass stays in
   sight there and the controls scroll past it. So does an open side view. `--covered` is how much
   of the top of the screen those two may hide.

   `phone` in src/views/scrolling.stet copies this query, and a test fails if they differ. */
@media (max-width: 700px), (max-width: 1040px) and (max-height: 520px) {
  .page {
    --frame: min(100vw - 24px, 46svh);
    --under-glass: calc(var(--frame) + 16px);
    --wordmark-size: 1.15rem;
    --beam-height: 46px;
    --stages-height: 38px;
    --stages-font-size: 0.64rem;

    /* This is room for an open side view of those sizes. If that grows, raise this and
       `side_view_and_card` in src/views/scrolling.stet. */
    --side-view-room: 140px;
  }

  .top :is(.button, button) { min-width: 0; width: 38px; padding: 0 }
  .top .wide-only { display: none }

  /* A phone that's this wide needs those sizes only beside a puzzle's glass. */
  @media (width > 700px) {
    .page:not(:has(.puzzle)) .top :is(.button, button, .wide-only) { all: revert-layer }

    .page:not(:has(.puzzle)), .help {
      --wordmark-size: initial;
      --beam-height: initial;
      --stages-height: initial;
      --stages-font-size: initial;
    }
  }

  .puzzle {
    --covered: var(--under-glass);
    display: flex;
    flex-direction: column;
    justify-content: start;
    gap: 10px;
  }

  .puzzle:has(.stages) { --covered: calc(var(--under-glass) + var(--side-view-room)) }
  .puzzle > .column, .foot { display: contents }
  .lit .news { position: sticky; bottom: 8px; order: 2 }
  .request, .tip { order: -1 }
  .request { grid-template-columns: 45% 1fr }
  .puzzle .patches { order: 1 }
  .puzzle .frame { width: var(--frame); margin-inline: auto }
  .puzzle .side-view { min-height: 0 }

  .in-sight {
    position: sticky;
    top: 0;
    z-index: 3;
    margin-inline: -12px;
    padding-top: 4px;
    background: var(--background);
  }

  .puzzle .side-view:has(.stages) {
    position: sticky;
    top: var(--under-glass);
    z-index: 2;
    box-shadow: 0 0 0 6px var(--background);
  }

  .puzzle :is(.films, .sill, .tools, .news, .patches) * {
    scroll-margin-block: calc(var(--covered) + 12px) 20px;
  }
}

/* Held sideways, it has the glass on the left. */
@media (max-width: 1040px) and (max-height: 520px) and (orientation: landscape) {
  .page:has(.puzzle) {
    --frame: min(100svh - 28px, 44vw);
    --under-glass: 0px;
    padding-inline: calc(var(--frame) + 36px) 12px;
  }

  .in-sight { position: fixed; top: 4px; left: 16px; margin: 0; background: none }
  .puzzle .note { font-size: 0.88rem }
}

/* Beside the glass, the narrowest screens have no room for the title and the icons in one row. */
@media (max-width: 520px) and (orientation: landscape) {
  .page:has(.puzzle) .top { flex-wrap: wrap; padding-top: 6px }
  .page:has(.puzzle) .top :is(.button, button) { width: 25% }
  .page:has(.puzzle) .wordmark { width: 100% }
}
