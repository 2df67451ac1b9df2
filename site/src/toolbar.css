.toolbar {
  display: flex;
  flex-wrap: wrap;
  justify-content: center;
  gap: 0.6rem 1.5rem;
  padding: 0.25rem 0.75rem 0.9rem;
}

fieldset { margin: 0; padding: 0; border: 0 }

legend {
  margin: 0 0 0.3rem;
  padding: 0;
  color: var(--muted-foreground);
  font-size: 0.7rem;
  font-weight: 500;
  letter-spacing: 0.09em;
  text-transform: uppercase;
}

.row { --gap: 0.4rem; flex-wrap: nowrap }

.glyph {
  width: 1.25rem;
  height: 1.25rem;
  fill: none;
  stroke-width: 1.8;
  stroke-linecap: round;
  stroke-linejoin: round;
}

.fan { stroke: #f56675 }
.whip { stroke: #f5c75c }
.thicket { stroke: #f1dfd0 }

.segmented { background: var(--muted) }
.segmented > [aria-pressed="true"] { background: #24465f }
