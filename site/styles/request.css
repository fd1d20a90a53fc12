/* The request: the neighbor's house, her sign and her note. */

.across {
  position: relative;
  overflow: hidden;
  border-radius: var(--radius) var(--radius) 0 0;
}

.facade {
  display: block;
  width: 100%;
  aspect-ratio: 320 / 244;
}

/* This is where paint/house.stet leaves room for the sign. */
.across .glass {
  position: absolute;
  top: calc(100% * 28 / 244);
  left: calc(100% * 20 / 320);
  width: calc(100% * 188 / 320);
}

.note {
  padding: 10px 14px 12px;
  border-radius: 0 0 var(--radius) var(--radius);
  background: var(--paper);
  color: var(--ink);
  font: italic 1.02rem/1.3 var(--font-heading);
  overflow-wrap: anywhere;
}

.note small {
  color: #8a4a44;
  font: 600 0.68rem var(--font-sans);
  letter-spacing: 0.06em;
  text-transform: uppercase;
}

.note h1 {
  margin: 0 0 2px;
  font-size: 1.3rem;
  font-style: normal;
}
