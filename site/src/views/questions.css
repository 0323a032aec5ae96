.questions {
  display: grid;
  gap: 1.25rem;
}

.panel { gap: 0.8rem }

.fields {
  display: grid;

  /* A field goes to the next row before it's too narrow to show 99.99. */
  grid-template-columns: repeat(auto-fit, minmax(min(7rem, 100%), 1fr));
  gap: 0.6rem;
}

.name-and-kind { grid-template-columns: minmax(0, 3fr) minmax(0, 2fr) }

.jokes:empty { position: absolute }

.condition {
  display: grid;
  gap: 0.3rem;
  font-weight: 500;
}

.segmented {
  display: flex;
  width: 100%;
}

.segmented button {
  flex: auto;
  padding-inline: 0.4rem;
}

.quick-dates {
  --gap: 0.3rem;
  margin-top: 0.2rem;
}

.quick-dates button { padding-inline: 0.5rem }

.quick-dates [aria-pressed="true"] {
  background: var(--primary);
  color: var(--primary-foreground);
}
