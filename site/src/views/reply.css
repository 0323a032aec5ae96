.panel { grid-template-rows: auto 1fr auto }

.message {
  align-self: center;
  width: 100%;
  min-height: 0;
  padding: 0.9rem 1.1rem;
  border: 0;
  border-radius: 1.2rem 1.2rem 0.25rem;
  background: color-mix(in srgb, var(--primary) 14%, var(--card));
  font-size: 1.05rem;
  resize: none;
}
