header {
  display: flex;
  flex-wrap: wrap;
  align-items: center;
  gap: 1rem 1.25rem;
  margin-bottom: 1.25rem;
}

hgroup { flex: 0 1 22.5rem }
.alert { margin-bottom: 1.25rem }
footer { margin-top: 2rem; text-align: center }

.desk, .findings {
  display: grid;
  grid-template-columns: minmax(0, 1fr);
  align-items: start;
  gap: 1.25rem;
}

@media (min-width: 62rem) {
  .desk {
    grid-template-columns: 22.5rem minmax(0, 1fr);
    grid-template-rows: auto 1fr;
  }

  .asking { grid-area: 1 / 1 / span 2 }
  .working { grid-column: 1 / -1 }
}

.pair {
  display: grid;
  grid-template-columns: repeat(auto-fit, minmax(min(22rem, 100%), 1fr));
  gap: 1.25rem;
}
