.caption {
  position: absolute;
  inset: 0 0 auto;
  padding: 0.7rem 1.25rem 1.75rem;
  background: linear-gradient(rgb(19 17 26 / 0.96) 55%, transparent);
  pointer-events: none;
}

.caption h2 { display: inline; margin-right: 0.75rem; font-size: 1.5rem; color: var(--gold); }
.caption p { margin: 0; font-size: 0.85rem; }
.caption h2 + p { display: inline-block; font-size: 0.95rem; }

.zoom-bar {
  position: absolute;
  bottom: 0.75rem;
  left: 50%;
  translate: -50%;
  display: flex;
  align-items: center;
  gap: 0.25rem;
  width: min(30rem, 100% - 1.5rem);
  padding: 0.2rem 0.5rem;
  border: 1px solid var(--border);
  border-radius: 2rem;
  background: rgb(19 17 26 / 0.92);
}

.zoom-bar input { flex: 1; min-width: 0; }
.zoom-bar button { border-radius: 2rem; white-space: nowrap; }
