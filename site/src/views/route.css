.summary { display: flex; align-items: start; gap: 0.85rem; }
.framed { flex: none; box-sizing: content-box; width: 80px; border: 5px ridge #c9a14f; }
.news { min-height: 2.4em; font: 1.1rem/1.2 var(--font-heading); color: var(--gold); }
.count { margin-top: 0.25rem; font-size: 0.85rem; font-weight: 600; }
.length { font-size: 0.85rem; }

.controls { display: flex; gap: 0.4rem; }
.controls button { flex: auto; padding-inline: 0.6rem; white-space: nowrap; }

.next { display: flex; flex: auto; }
.next p { display: none; }

/* Two quick taps are two presses, and not a zoom. */
.next button { touch-action: manipulation; }

/* On a phone the list may be out of sight, so its first line and Next stay at the window's foot. */
@media (max-width: 46rem) {
  .next {
    position: fixed;
    inset: auto 0 0;
    z-index: 1;
    box-sizing: border-box;
    align-items: center;
    gap: 0.5rem;
    height: 3.5rem;
    padding: 0 0.75rem;
    border-top: 1px solid var(--border);
    background: var(--night);
  }

  .next.flown { display: none; }
  .next p { display: block; flex: 1; font-size: 0.9rem; line-height: 1.2; }
  .next button { flex: none; width: 5.5rem; height: 2.75rem; }
  ol.legs { padding-bottom: 3.5rem; }
}

.legs { margin: 0 0 0 0.3rem; padding: 0; list-style: none; font-size: 0.85rem; color: var(--muted-foreground); }
.legs span { display: inline-block; width: 7.5em; color: var(--foreground); }
.legs b { font-weight: 600; color: #ddd0ae; }
.legs .ahead { opacity: 0.35; }

/* The legs are drawn as stops on a line. */
.legs li {
  position: relative;
  margin: 0;
  padding: 0.1rem 0 0.1rem 1rem;
  border-left: 2px solid #7a5a24;
  transition: opacity 0.3s;
}

.legs li::before {
  content: "";
  position: absolute;
  top: calc(50% - 4px);
  left: -5px;
  width: 8px;
  height: 8px;
  border-radius: 50%;
  background: var(--gold);
}

@media (max-height: 34rem) {
  .hint { display: none; }
}
