.receipts {
  display: flex;
  flex-wrap: wrap;
  gap: 0.6rem;
}

.receipt {
  display: grid;
  flex: 1 1 10.5rem;
  grid-template-rows: auto 1fr;
  gap: 0.75rem;
  padding: 1.4rem 0.85rem 1.6rem;
  background: var(--receipt-paper);
  font: 0.8rem/1.5 ui-monospace, Menlo, Consolas, "Liberation Mono", monospace;

  /* This tears the bottom edge. */
  mask: conic-gradient(from -45deg at bottom, #000 90deg, #0000 0) 50% / 12px 100%;
}

h3 {
  margin: 0;
  font: inherit;
  font-weight: 700;
  letter-spacing: 0.1em;
  text-align: center;
  text-transform: uppercase;
}

dl {
  display: flex;
  flex-direction: column;
  gap: 0.4rem;
  margin: 0;
}

dl > div {
  display: flex;
  flex-wrap: wrap;
  column-gap: 0.4rem;
}

dt, dd {
  color: inherit;
  font: inherit;
}

dd { margin: 0 0 0 auto }

dl > div:last-child {
  margin-top: auto;
  padding-top: 0.6rem;
  border-top: 1px dashed var(--muted-foreground);
  font-size: 0.95rem;
  font-weight: 700;
}
