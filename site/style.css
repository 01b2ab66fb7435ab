@import "stet/look";

@palette { color: #ffc24d }

/* The page is always a night sky, since the hourglasses only glow against the dark. */
:root {
  color-scheme: dark;
  --background: #0a0c20;
  --foreground: #f3efe6;
  --card: #12152f;
  --popover: #191d3d;
  --muted: #1d2144;
  --accent: #272c58;
  --muted-foreground: #a9add0;
  --border: #292e56;
  --input: #7379aa;
  --sidebar: #12152f;
  --primary: #ffc24d;
  --primary-text: #ffcd6b;
  --primary-foreground: #241703;
  --font-heading: "Iowan Old Style", "Palatino Linotype", Palatino, Georgia, serif;
}

.page {
  max-width: 100rem;
  margin-inline: auto;
  padding: 1.25rem 1.5rem 3rem;
}

.places {
  display: grid;
  grid-template-columns: repeat(2, minmax(0, 1fr));
  gap: 2.5rem 1.75rem;
}

/* The two places share their rows, so the hourglasses stay level when one's details are open. */
.places > section {
  display: grid;
  grid-row: span 2;
  grid-template: subgrid / minmax(0, 1fr);
  gap: 0;
}

.places header {
  display: flex;
  align-items: end;
  gap: 1.25rem;
}
