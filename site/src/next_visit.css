p { margin: 0 }

.mark {
  display: grid;
  flex: none;
  place-items: center;
  width: 2.25rem;
  aspect-ratio: 1;
  border-radius: 50%;
  background: var(--muted);
  color: var(--primary-text);
}
