.sale { background: var(--accept-paper) }

h2 {
  color: var(--accept);
  font-size: 2.2rem;
  outline: none;
}
