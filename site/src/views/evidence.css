ol {
  display: grid;
  grid-template-columns: repeat(auto-fit, minmax(12rem, 1fr));
  gap: 1rem 2.5rem;
  margin: 0;
  padding-left: 1.25rem;
}

li { margin: 0 }
li::marker { font-weight: 600 }
li p { margin-top: 0.25rem; color: var(--muted-foreground) }
figure { margin: 0.5rem 0 0 }
b { color: var(--ink) }

.bars {
  display: flex;
  gap: 3px;
  height: 8rem;
  margin-top: 1rem;
  border-bottom: 1px solid var(--muted-foreground);
}

.bar {
  display: flex;
  flex: 1;
  flex-direction: column;
  justify-content: flex-end;
}

.bar div {
  background: color-mix(in srgb, var(--ink) 45%, var(--paper));
}

.axis {
  display: flex;
  justify-content: space-between;
  margin-block: 0.25rem 0.5rem;
  color: var(--muted-foreground);
  font-size: 0.8rem;
}
