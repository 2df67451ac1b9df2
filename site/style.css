@import "stet/look";

@palette { color: #ff8f7a; gray: cool }

/* It's always dark down here, whatever the device prefers. */
:root {
  color-scheme: dark;
  --abyss: #040b16;
  --background: var(--abyss);
  --foreground: #e3eef4;
  --muted-foreground: #93abbb;
  --muted: #0d1c2c;
  --card: #0a1726;
  --popover: #102336;
  --secondary: #14293d;
  --accent: #19344c;
  --border: #1b3146;
  --sidebar: var(--abyss);
  --primary-text: #ffa694;
  --font-heading: "Iowan Old Style", "Palatino Linotype", Palatino, Georgia, serif;
}

.dive {
  display: grid;
  grid-template: minmax(19rem, 1fr) auto / minmax(0, 1fr);
  height: 100svh;
  min-height: min-content;
}

/* The heading and the hint float over the scene. */
.dive > :is(.stage, .masthead, .caption) { grid-area: 1 / 1 }
.masthead, .caption { z-index: 1; pointer-events: none; text-shadow: 0 0 0.6rem var(--abyss) }

.masthead {
  display: flex;
  align-items: start;
  justify-content: space-between;
  gap: 1rem;
  padding: clamp(0.9rem, 2.2vw, 2rem);
}

.masthead h1, .year {
  margin: 0;
  font: 400 clamp(1.3rem, 2.6vw, 2.2rem) / 1.15 var(--font-heading);
}

.masthead p:not(.year) { margin: 0.3rem 0 0; color: var(--muted-foreground) }
.clock { text-align: end; white-space: nowrap; font-variant-numeric: lining-nums tabular-nums }

.caption { align-self: end; padding: 0 1rem 0.6rem; text-align: center; text-wrap: balance }
.caption p { margin: 0.2rem 0 0 }
.legend { display: flex; justify-content: center; align-items: center; gap: 0.6rem; font-size: 0.8rem }
.shades { display: flex; overflow: hidden; border-radius: 1rem }
.shades i { width: 0.9rem; height: 0.5rem }

.toasts { --toasts-inset: 8.5rem 1rem auto auto }
