@import "stet/look";

@palette { color: #ff8f7a; gray: cool }

/* It's always dark down here, whatever the device prefers. */
:root:has(.dark) {
  color-scheme: dark;
  --abyss: #040b16;
  --background: var(--abyss);
  --foreground: #e3eef4;
  --muted-foreground: #93abbb;
  --muted: #0d1c2c;
  --card: #0a1726;
  --popover: #102336;
  --secondary: #14293d;
  --accent: #19344c;
  --border: #1b3146;
  --selected: #1f3f57;
  --font-heading: "Iowan Old Style", "Palatino Linotype", Palatino, Georgia, serif;
}

/* The scene and its controls fit the window, and take no more of it than the scene can fill. */
.dive { display: flex; flex-direction: column; max-height: max(100svh, 28rem) }

.porthole {
  display: grid;
  grid-template: minmax(0, 1fr) / minmax(0, 1fr);
  height: calc(max(100vw, 920px) / 1.75);
  min-height: 15rem;
}

/* The heading and the hint float over the scene. */
.porthole > * { grid-area: 1 / 1 }
.masthead, .caption { z-index: 1; pointer-events: none; text-shadow: 0 0 0.6rem var(--abyss) }

.masthead {
  display: flex;
  align-items: start;
  justify-content: space-between;
  gap: 1rem;
  padding: clamp(0.9rem, 2.2vw, 2rem);
}

.masthead h1, .year {
  margin: 0;
  font: 400 clamp(1.3rem, 2.6vw, 2.2rem) / 1.15 var(--font-heading);
}

.masthead p:not(.year) { margin: 0.3rem 0 0; color: var(--muted-foreground) }
.clock { flex: none; text-align: end; font-variant-numeric: lining-nums tabular-nums }

.caption { align-self: end; padding: 0 1rem 0.6rem; text-align: center; text-wrap: balance }
.caption p { margin: 0.2rem 0 0 }
.legend { display: flex; justify-content: center; align-items: center; gap: 0.6rem; font-size: 0.8rem }
.shades { display: flex; overflow: hidden; border-radius: 1rem }
.shades i { width: 0.9rem; height: 0.5rem }

/* Only a narrow, upright window has more seabed than it can show. */
.swipe { display: none; color: var(--muted-foreground) }

@media (width < 920px) and (orientation: portrait) {
  .swipe { display: block }
  .masthead p:not(.year), .caption { font-size: 0.8rem }
  .caption { padding: 0.3rem 0.5rem; background: linear-gradient(transparent, var(--abyss) 70%) }
}

.toasts { --toasts-inset: 8.5rem 1rem auto auto }
