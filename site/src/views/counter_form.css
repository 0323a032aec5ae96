form {
  display: grid;
  grid-template-columns: minmax(0, 1fr) auto;
  align-items: center;
  gap: 0.3rem 0.5rem;
  padding-top: 0.8rem;
  border-top: 1px solid var(--border);
}

label, small { grid-column: 1 / -1 }
input { min-width: 0 }
.wrong { color: var(--decline) }
