@import "stet/look";

@palette { color: #27566b; gray: warm }

:root {
  --background: light-dark(#f6f0e5, #1b1815);
  --card: light-dark(#fffdf8, #26221e);
  --font-heading: "Iowan Old Style", "Palatino Linotype", Palatino, Georgia, "Liberation Serif", serif;
  --font-size: 15px;
  --radius: 10px;

  --receipt-paper: light-dark(#fff, #302b26);
  --plain-paper: light-dark(#efe7d7, #35302a);
  --accept: light-dark(#1f6b43, #86d6a6);
  --accept-paper: light-dark(#dcefdc, #1f3628);
  --counter: light-dark(#84500a, #f2c26b);
  --counter-paper: light-dark(#fae6b8, #3d2f15);
  --decline: light-dark(#a13326, #f5a094);
  --decline-paper: light-dark(#f9ddd4, #42231f);
}

main {
  max-width: 76rem;
  margin-inline: auto;
  padding: clamp(1rem, 3vw, 2rem);
}

h1 {
  font-size: clamp(1.75rem, 4vw, 2.6rem);
  line-height: 1.1;
}

h2 {
  margin: 0;
  font-family: var(--font-heading);
  font-size: 1.4rem;
}

.panel {
  display: grid;
  grid-template-columns: minmax(0, 1fr);
  align-content: start;
  gap: 1rem;
  padding: clamp(1rem, 2vw, 1.5rem);
  border: 1px solid var(--border);
  border-radius: 14px;
  background: var(--card);
}

/* The tables hold a few short figures, so they're made tight enough to fit a phone. */
.panel table { min-width: 0 !important; table-layout: auto }
.panel :is(thead, tr) { background: var(--card) }
.panel th, .panel th button { height: auto; white-space: normal }

.panel :is(th, td) {
  min-width: 0;
  height: auto;
  padding: 0.45rem 0.25rem;
  background: var(--card);
}

@media (max-width: 30rem) {
  .panel table { font-size: 0.85rem }
}

/* Each kind of advice has its own colors, wherever it's drawn. */
.accept { --ink: var(--accept); --paper: var(--accept-paper) }
.counter { --ink: var(--counter); --paper: var(--counter-paper) }
.decline { --ink: var(--decline); --paper: var(--decline-paper) }
.undecided { --ink: var(--foreground); --paper: var(--plain-paper) }
