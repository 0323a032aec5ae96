.weeks :global(td:nth-child(2)) { font-weight: 600 }

.caution {
  max-width: none;
  padding: 0.6rem 0.9rem;
  border-radius: var(--radius);
  background: var(--counter-paper);
}
