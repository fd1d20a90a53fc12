/* On a tablet the request goes above the rest. */
@media (max-width: 1040px) {
  .room {
    grid-template-columns: minmax(0, 560px) 280px;
    gap: 16px 24px;
  }

  .column:first-child {
    display: grid;
    grid-column: span 2;
    grid-template-columns: subgrid;
    gap: inherit;
    align-items: start;
  }

  .request {
    display: grid;
    grid-template-columns: 58% 1fr;
    align-items: center;
    overflow: hidden;
    border-radius: var(--radius);
    background: #3b4a6b;
  }

  .across, .note { border-radius: 0 }
  .note { align-self: stretch; align-content: center }
}

/* On a phone it's all one column, with the window near the top. */
@media (max-width: 700px) {
  .page { padding-inline: 12px }
  .top { height: 48px; gap: 0 }
  .top :is(.button, button) { min-width: 0; width: 38px; padding: 0 }
  .wordmark { font-size: 1.15rem }
  .room { grid-template-columns: 100%; gap: 10px }
  .room > .column { display: contents }
  .request, .tip { order: -1 }
  .request { grid-template-columns: 45% 1fr }
  .tip { padding: 0 4px; background: none; font-size: 0.82rem }
  .patches { order: 1 }
  .tray { grid: auto / auto-flow 52px; overflow-x: auto }
  .note { padding: 6px 10px; font-size: 0.88rem; line-height: 1.15 }
  .note h1 { font-size: 1.05rem }
  .note small { font-size: 0.6rem }
  .side-view { min-height: 0; padding-inline: 4px }
  .invitation { display: flex; align-items: center; font-size: 0.8rem; text-align: left }
  .beam { height: 46px }
  .stages { min-height: 38px; font-size: 0.64rem }

  .lit .news { order: 2 }
  .cheer { display: grid; grid-template-columns: 1fr auto; padding: 8px 12px }
  .cheer .button { grid-area: 1 / 2 / 3; margin: auto 0 auto 8px }
}
