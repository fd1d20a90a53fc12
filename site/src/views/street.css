.street {
  max-width: 1200px;
  margin: 8px auto;
  text-align: center;
}

h1 { margin: 0; font-size: 2rem }
p { margin: 4px 0 0; color: var(--muted-foreground) }

ol {
  display: grid;
  grid-template-columns: repeat(6, 1fr);
  margin: 0;
  padding: 0;
  list-style: none;
}

@media (max-width: 1000px) { ol { grid-template-columns: repeat(4, 1fr) } }
@media (max-width: 680px) { ol { grid-template-columns: repeat(2, 1fr) } }

li {
  --wall: #5b4066;
  --roof: polygon(0 100%, 50% 0, 70% 40%, 70% 8%, 80% 8%, 80% 60%, 100% 100%);
  padding: 84px 7px 0;
  border-bottom: 8px solid #0e0c1a;
}

li:nth-child(5n + 2) { --wall: #3b5274 }
li:nth-child(5n + 3) { --wall: #7a4655 }
li:nth-child(5n + 4) { --wall: #385e63 }
li:nth-child(5n) { --wall: #77564a }

li:nth-child(3n + 2) {
  --roof: polygon(0 100%, 14% 34%, 24% 34%, 24% 4%, 34% 4%, 34% 34%, 86% 34%, 100% 100%);
}

.house {
  position: relative;
  display: grid;
  grid-template-columns: 34px 1fr;
  gap: 14px 8px;
  padding: 16px 18px 0;
  background: var(--wall);
  color: var(--foreground);
  text-decoration: none;
  transition: filter 0.2s;
}

.house:hover { filter: brightness(1.15) }

.house::before {
  content: "";
  position: absolute;
  inset: auto -6px 100%;
  height: 56px;
  background: color-mix(in srgb, var(--wall) 70%, #b9a8d0);
  clip-path: var(--roof);
}

.casement {
  grid-column: span 2;
  aspect-ratio: 1;
  border: 5px solid #241a30;
  background:
    linear-gradient(#241a30 0 0) center / 5px 100% no-repeat,
    linear-gradient(#241a30 0 0) center / 100% 5px no-repeat,
    linear-gradient(125deg, #312f56 40%, #3d3b68 40% 52%, #312f56 52%);
}

.glowing .casement { box-shadow: 0 0 28px #fecf7499 }

.door {
  height: 54px;
  padding-top: 10px;
  border-radius: 17px 17px 0 0;
  background: #241a30;
  color: var(--gold);
  font-weight: 600;
}

.nameplate {
  align-self: center;
  font: italic 1.02rem/1.1 var(--font-heading);
  text-align: left;
}
