.logbook {
  display: grid;
  grid-template-columns: minmax(0, 1fr);
  gap: 3rem;
  max-width: 62rem;
  margin-inline: auto;
  padding: 2.5rem 1rem 5rem;
  font-variant-numeric: lining-nums tabular-nums;
}

h2 { margin: 0 0 0.8rem; font: 400 1.45rem / 1.2 var(--font-heading) }

.pruned { margin: 0.8rem 0 0; color: var(--muted-foreground) }

.fates { display: flex; gap: 2px; height: 0.7rem; overflow: hidden; border-radius: 1rem }
.fates i { background: var(--fate) }

dl { display: flex; flex-wrap: wrap; gap: 0.8rem 2.5rem; margin: 1rem 0 0 }
dl > div { min-width: 6.5rem; padding-left: 0.7rem; border-left: 3px solid var(--fate) }
dt { color: var(--muted-foreground) }
dd { margin: 0; font-size: 1.25rem }

:is(.fates, dl) > :nth-child(1) { --fate: #ff8f7a }
:is(.fates, dl) > :nth-child(2) { --fate: #b8a98a }
:is(.fates, dl) > :nth-child(3) { --fate: #3f7fa6 }
:is(.fates, dl) > :nth-child(4) { --fate: #e3eef4 }

.guide { display: grid; grid-template-columns: repeat(auto-fit, minmax(min(20rem, 100%), 1fr)); gap: 2rem }
.guide p { margin: 0; color: var(--muted-foreground); font-size: 0.95rem; line-height: 1.6 }
