.guide-bar {
  display: flex;
  align-items: center;
  gap: 0.75rem;
  height: 4rem;
  padding: 0 1.25rem;
  border-top: 1px solid var(--border);
  background: #1a1d30;
}

.guide-bar > :global(svg) { flex: none; width: 1.6rem; height: 1.6rem; color: #7fa6ff; }
p { flex: 1; margin: 0; font: 1.02rem/1.25 var(--font-heading); }
strong { color: #9dbaff; }
button { flex: none; }

@media (max-width: 66rem) {
  .guide-bar { gap: 0.5rem; padding: 0 0.75rem; }
  .guide-bar > :global(svg) { display: none; }
  p { font-size: 0.85rem; line-height: 1.15; }
}
