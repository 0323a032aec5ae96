.tape {
  position: relative;
  display: flex;
  height: 1.75rem;
  margin-block: 0.8rem 0.6rem;
}

.zone {
  border-bottom: 3px solid var(--ink);
  background:
    repeating-linear-gradient(90deg, var(--ink) 0 1px, transparent 0 12px) top / 100% 5px no-repeat,
    var(--paper);
}

input {
  position: absolute;
  inset: -0.5rem;
  width: calc(100% + 1rem);
  max-width: none;
  height: auto;
  margin: 0;
  opacity: 0;
  cursor: ew-resize;
}

.pin {
  position: absolute;
  inset-block: -0.4rem;
  width: 0.9rem;
  translate: -50%;
  border: 2px solid var(--card);
  border-radius: 1rem;
  background: var(--foreground);
  pointer-events: none;
}

input:focus-visible + .pin { outline: 2px solid var(--ring) }

.real-offer {
  position: absolute;
  inset-block: -0.4rem 0;
  width: 2px;
  translate: -50%;
  background: var(--foreground);
  pointer-events: none;
}

.real-offer small {
  position: absolute;
  bottom: 100%;
  font-size: 0.75rem;
  line-height: 1.2;
  white-space: nowrap;
}

.labels {
  display: flex;
  justify-content: space-between;
  gap: 1rem;
  font-size: 0.8rem;
  font-weight: 600;
}

span, strong { color: var(--ink) }
span.counter:not(:first-child) { text-align: center }
span.accept { text-align: right }

.trial.running {
  display: flex;
  align-items: center;
  justify-content: space-between;
  gap: 0.75rem;
  margin-top: 0.6rem;
  padding: 0.4rem 0.4rem 0.4rem 0.75rem;
  border: 1px dashed var(--muted-foreground);
  border-radius: var(--radius);
}

.trial button { flex: none }

/* A line could otherwise break after a minus sign, and a loss would read as a gain. */
b { white-space: nowrap }
