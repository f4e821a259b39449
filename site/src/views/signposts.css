.caption {
  position: absolute;
  inset: 0 0 auto;
  padding: 0.7rem 1.25rem 1.25rem;
  background: linear-gradient(rgb(19 17 26 / 0.94) 72%, transparent);
  pointer-events: none;
}

.caption h2 { display: inline; margin-right: 0.75rem; font: 600 1.5rem/1.2 var(--font-heading); color: var(--gold); }
.caption p { margin: 0; font-size: 0.85rem; }
.caption h2 + p { display: inline-block; font-size: 0.95rem; }

.zoom-bar {
  position: absolute;
  bottom: 0.75rem;
  left: 50%;
  translate: -50%;
  display: flex;
  align-items: center;
  gap: 0.25rem;
  width: min(30rem, 100% - 1.5rem);
  padding: 0.2rem 0.5rem;
  border: 1px solid var(--border);
  border-radius: 2rem;
  background: rgb(19 17 26 / 0.92);
}

.zoom-bar[inert] { opacity: 0.7; }
.zoom-bar input { flex: 1; min-width: 0; }
.zoom-bar button { border-radius: 2rem; white-space: nowrap; }

@media (max-width: 46rem), (max-height: 34rem) {
  .caption { padding: 0.35rem 0.75rem 0.6rem; }
  .caption h2 { font-size: 1.15rem; }
  .caption h2 + p { font-size: 0.78rem; }
  .caption .muted { display: none; }
  .zoom-bar { bottom: 0.3rem; padding-block: 0; }
}
