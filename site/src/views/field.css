.field {
  display: grid;
  grid-template-columns: minmax(0, 1fr);
  align-content: start;
  gap: 0.3rem;
}

input { min-width: 0 }
small { color: var(--muted-foreground) }
.wrong { color: var(--decline) }
