.panel { container-type: inline-size }

.tag {
  --point: 2.5rem;
  position: relative;
  display: grid;
  grid-template-columns: 11rem minmax(0, 1fr);
  align-items: center;
  gap: 1.5rem;
  min-height: 11.5rem;
  padding: 1.25rem 1.5rem 1.25rem 4.25rem;
  border-radius: 12px;
  background: var(--paper);
  clip-path: polygon(
    var(--point) 0, 100% 0, 100% 100%, var(--point) 100%, 0 calc(100% - var(--point)), 0 var(--point)
  );
  transition: background-color 200ms;
}

/* This is the hole for the tag's string. */
.tag::before {
  content: "";
  position: absolute;
  inset: calc(50% - 0.55rem) auto auto 1.4rem;
  width: 1.1rem;
  height: 1.1rem;
  border-radius: 50%;
  background: var(--card);
  box-shadow: 0 0 0 0.35rem color-mix(in srgb, var(--ink) 30%, transparent);
}

.offer :global(.input), .offer :global(input) {
  height: auto;
  font-size: 1.9rem;
  font-weight: 600;
}

.answer {
  display: grid;
  align-self: stretch;
  align-content: center;
  gap: 0.5rem;
  padding-left: 1.5rem;
  border: 0 dashed color-mix(in srgb, var(--ink) 35%, transparent);
  border-left-width: 2px;
}

h2 {
  color: var(--ink);
  font-size: clamp(2rem, 6.5cqi, 3.2rem);
  line-height: 1.05;
}

dl {
  display: grid;
  grid-template-columns: repeat(4, minmax(0, 1fr));
  gap: 1rem;
  margin: 0;
}

dd { margin: 0 }

.figure {
  font-size: 1.6rem;
  font-weight: 600;
  font-variant-numeric: tabular-nums;
  line-height: 1.25;
}

.note {
  color: var(--muted-foreground);
  font-size: 0.8rem;
}

.advice-link {
  position: sticky;
  bottom: 0.75rem;
  display: flex;
  margin: 0.75rem auto 0;
  padding: 0.6rem 1.25rem;
  border: 1px solid var(--ink);
  border-radius: 2rem;
  background: var(--paper);
  color: var(--ink);
  font-weight: 700;
  box-shadow: 0 2px 10px #0003;
}

@media (min-width: 62rem) {
  .advice-link { display: none }
}

/* On a phone the tag hangs upright. */
@container (max-width: 34rem) {
  .tag {
    grid-template-columns: minmax(0, 1fr);
    gap: 0.75rem;
    padding: 3.25rem 1.25rem 1.25rem;
    text-align: center;
    clip-path: polygon(
      var(--point) 0, calc(100% - var(--point)) 0, 100% var(--point), 100% 100%, 0 100%, 0 var(--point)
    );
  }

  .tag::before { inset: 1.2rem auto auto calc(50% - 0.55rem) }
  .offer { width: 12rem; margin-inline: auto }
  .answer { min-height: 9rem; padding: 0.75rem 0 0; border-width: 2px 0 0 }
  dl { grid-template-columns: repeat(2, minmax(0, 1fr)) }
}
