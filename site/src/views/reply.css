.panel { grid-template-rows: auto 1fr auto }

.message {
  align-self: center;
  padding: 0.9rem 1.1rem;
  border-radius: 1.2rem 1.2rem 0.25rem;
  background: color-mix(in srgb, var(--primary) 14%, var(--card));
  font-size: 1.05rem;
  user-select: all;
}
