@import "stet/look";

@palette { color: #ffc24d }

/* A screen always gets the night sky, since the hourglasses only glow against the dark. The light
   colors are for paper. */
:root {
  --background: light-dark(#fff, #0a0c20);
  --foreground: light-dark(#14162b, #f3efe6);
  --card: light-dark(#fff, #12152f);
  --popover: light-dark(#fff, #191d3d);
  --muted: light-dark(#f4f4f9, #1d2144);
  --secondary: light-dark(#f4f4f9, #22274e);
  --accent: light-dark(#f4f4f9, #252a54);
  --muted-foreground: light-dark(#555978, #a9add0);
  --border: light-dark(#dddeea, #292e56);
  --input: #7379aa;
  --primary: #ffc24d;
  --primary-text: light-dark(#835700, #ffcd6b);
  --primary-foreground: #241703;
  --asleep: #5657c4;
  --busy: #a4562a;
  --font-heading: "Iowan Old Style", "Palatino Linotype", Palatino, Georgia, serif;
}

.page {
  display: grid;
  grid-template:
    "title comparison" auto
    "controls comparison" 1fr
    "controls workings" auto / 17.5rem minmax(0, 1fr);
  gap: 0.9rem 2rem;
  max-width: 100rem;
  margin-inline: auto;
  padding: 1.25rem 1.5rem 3rem;
}

.page > header { grid-area: title }
.comparison { grid-area: comparison }
.workings { grid-area: workings }
.to-controls { display: none }

#controls {
  position: sticky;
  top: 1rem;
  display: grid;
  grid-area: controls;
  align-self: start;
  gap: 0.75rem;
  max-height: calc(100svh - 2rem);
  overflow-y: auto;
  scrollbar-width: thin;
}

h1 {
  width: fit-content;
  margin: 0;
  background: linear-gradient(100deg, #fff4c8, #ffc24d 55%, #ff8c5a) text;
  color: transparent;
  font-size: 1.8rem;
}

h1 + p {
  margin: 0.1rem 0 0;
  color: var(--muted-foreground);
  font-size: 0.85rem;
  line-height: 1.35;
}

.places {
  display: grid;
  grid-template-columns: repeat(2, minmax(0, 1fr));
  gap: 0 1.75rem;
}

/* The two places share their rows, so the hourglasses stay level when one's details are open. */
.places > section {
  display: grid;
  grid-row: span 4;
  grid-template: subgrid / minmax(0, 1fr);
  gap: 0;
}

.places header {
  display: flex;
  align-items: end;
  gap: 1.25rem;
}

.panel {
  display: grid;
  grid-template-columns: minmax(0, 1fr);
  align-content: start;
  gap: 0.55rem;
  padding: 0.85rem 1rem 1rem;
  border: 1px solid var(--border);
  border-radius: 0.8rem;
  background: var(--card);
}

.panel > :is(h2, p) {
  margin: 0;
}

/* A form's heading says whose week it is, so it stays in sight for as long as its fields do. */
#controls .panel {
  display: flex;
  flex-direction: column;
}

#controls .panel > h2 {
  position: sticky;
  top: 0;
  z-index: 1;
  margin-block: -0.4rem;
  padding-block: 0.4rem;
  background: var(--card);
}

#controls :is(input, select, button) {
  scroll-margin-top: 4rem;
}

h2 {
  font: 600 1.2rem / 1.25 var(--font-heading);
}

/* A key is a few words after a swatch, in the color that the pictures use for them. */
.key {
  color: var(--muted-foreground);
  font: 400 0.8rem var(--font-sans);
  letter-spacing: 0;
}

h3.key {
  margin: 0 0 0.35rem;
}

.key::before {
  content: "";
  display: inline-block;
  width: 0.6rem;
  height: 0.6rem;
  margin-right: 0.4rem;
  border-radius: 2px;
  background: var(--swatch);
}

.asleep { --swatch: var(--asleep) }
.busy { --swatch: var(--busy) }

@media (width < 66rem) {
  .page {
    grid-template: "title" "comparison" "controls" "workings" / minmax(0, 1fr);
    padding-inline: 1rem;
  }

  .to-controls { display: inline-block }

  #controls {
    position: static;
    max-height: none;
    overflow: visible;
    grid-template-columns: repeat(auto-fit, minmax(16rem, 1fr));
  }
}

@media (width < 44rem) {
  .places {
    grid-template-columns: minmax(0, 1fr);
  }
}
