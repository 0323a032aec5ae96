.rail {
  display: flex;
  flex: 1 1 20rem;
  align-items: center;
  gap: 0.75rem;
  min-width: 0;
  background: linear-gradient(#cbb592, #a68d68) 0 5px / 100% 5px no-repeat;
}

.adding {
  display: grid;
  flex: none;
  gap: 0.25rem;
  margin-top: 1rem;
  text-align: center;
}

.rail :global([role="tablist"]) {
  flex-wrap: nowrap;
  gap: 0.25rem;
  min-width: 0;
  margin: 0;
  border: 0;
  box-shadow: none;
  overflow-x: auto;
  scrollbar-width: thin;
}

.rail :global([role="tab"]) {
  display: flex;
  flex: none;
  flex-direction: column;
  gap: 0;
  min-width: 6.75rem;
  height: auto;
  padding: 0 0.25rem 0.4rem;
  line-height: 1.25;
}

.rail :global([role="tab"] svg) {
  width: 72px;
  height: auto;
  transform-origin: 50% 5%;
  transition: rotate 300ms, opacity 300ms;
}

.rail :global([aria-selected="false"] svg) { opacity: 0.6 }
.rail :global([role="tab"]:hover svg) { rotate: 5deg; opacity: 1 }

.title {
  width: 6.25rem;
  overflow: hidden;
  font-size: 0.85rem;
  text-overflow: ellipsis;
  white-space: nowrap;
}

small, .muted { font-size: 0.75rem }
.sold { color: var(--accept) }

.takings { font-size: 0.85rem }
.takings b { display: block; white-space: nowrap }
