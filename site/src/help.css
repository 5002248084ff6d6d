.link { justify-self: start }
.help { width: min(44rem, 100vw - 2rem); max-width: none }
h2 { margin: 0; font-size: 1.6rem; font-weight: 400 }
b { color: var(--crema) }

.parts { display: flex; flex-wrap: wrap; gap: 1.5rem 2.5rem; margin-top: 1rem }
.parts :global(dl) { flex: 1 1 12rem; gap: 0.3rem 1rem; margin: 0 }

ul {
  display: grid;
  flex: 2 1 18rem;
  gap: 1rem;
  align-content: start;
  margin: 0;
  padding: 0;
  list-style: none;
}
