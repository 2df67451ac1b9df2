.toolbar {
  display: flex;
  flex-wrap: wrap;
  justify-content: center;
  gap: 0.6rem clamp(0.75rem, 1.3vw, 1.5rem);
  padding: 0.25rem 0.75rem 0.9rem;
}

fieldset { margin: 0; padding: 0; border: 0 }

legend {
  margin: 0 0 0.3rem;
  padding: 0;
  color: var(--muted-foreground);
  font-size: 0.7rem;
  font-weight: 500;
  letter-spacing: 0.09em;
  text-transform: uppercase;
}

.row { --gap: 0.4rem; flex-wrap: nowrap }

.glyph {
  width: 1.25rem;
  height: 1.25rem;
  fill: none;
  stroke-width: 1.8;
  stroke-linecap: round;
  stroke-linejoin: round;
}

.fan { stroke: #f56675 }
.whip { stroke: #f5c75c }
.thicket { stroke: #f1dfd0 }

.segmented { background: var(--muted) }
.segmented > [aria-pressed="true"] { background: var(--selected) }

/* On a phone the groups fill three even rows. */
@media (width < 30rem) {
  .toolbar { justify-content: space-between; column-gap: 0.4rem }
  .row { --gap: 0.2rem }
  fieldset:first-child, fieldset:first-child .segmented { width: 100% }
  .segmented > button:not(.icon) { flex: auto; padding-inline: 0.5rem }
  fieldset:first-child .segmented > button { gap: 0.2rem; padding-inline: 0.3rem }
}

/* A touch screen has larger buttons, which have to give way for those rows to fit. The last row is
   the fullest, so its six icons share what the rest of it leaves. */
@media (width < 30rem) and (pointer: coarse) {
  .toolbar .icon { width: clamp(2rem, (100vw - 9rem) / 6, 2.75rem); min-width: 0 }
  .primary { padding-inline: 0.5rem }
}

@media (width < 25.75rem) and (pointer: coarse) {
  .toolbar button { font-size: 0.875rem }
  .segmented > button:not(.icon) { padding-inline: 0.4rem }
}

@media (width < 22rem) {
  .glyph { display: none }
}
