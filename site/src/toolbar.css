.toolbar {
  display: flex;
  flex-wrap: wrap;
  justify-content: center;
  gap: 0.6rem clamp(0.75rem, 1.3vw, 1.5rem);
  padding: 0.25rem 0.75rem 0.9rem;
}

fieldset { margin: 0; padding: 0; border: 0 }

legend {
  margin: 0 0 0.3rem;
  padding: 0;
  color: var(--muted-foreground);
  font-size: 0.7rem;
  font-weight: 500;
  letter-spacing: 0.09em;
  text-transform: uppercase;
}

.row { --gap: 0.4rem; flex-wrap: nowrap }

.glyph {
  width: 1.25rem;
  height: 1.25rem;
  fill: none;
  stroke-width: 1.8;
  stroke-linecap: round;
  stroke-linejoin: round;
}

.fan { stroke: #f56675 }
.whip { stroke: #f5c75c }
.thicket { stroke: #f1dfd0 }

.segmented { background: var(--muted) }
.segmented > [aria-pressed="true"] { background: var(--selected) }

/* On a phone the groups fill three even rows. */
@media (width < 30rem) {
  .toolbar { justify-content: space-between; column-gap: 0.4rem }
  .row { --gap: 0.2rem }
  fieldset:first-child, fieldset:first-child .segmented { width: 100% }
  .segmented > button:not(.icon) { flex: auto; padding-inline: 0.5rem }
  fieldset:first-child .segmented > button { gap: 0.2rem; padding-inline: 0.3rem }
}

@media (width < 22rem) {
  .glyph { display: none }
}
