.summary { display: flex; align-items: start; gap: 0.85rem; }
.framed { flex: none; box-sizing: content-box; width: 80px; border: 5px ridge #c9a14f; }
.news { min-height: 2.4em; font: 1.1rem/1.2 var(--font-heading); color: var(--gold); }
.count { margin-top: 0.25rem; font-size: 0.85rem; font-weight: 600; }
.length { font-size: 0.85rem; }

.controls { display: flex; gap: 0.4rem; }
.controls button { flex: auto; padding-inline: 0.6rem; white-space: nowrap; }

.legs { margin: 0 0 0 0.3rem; padding: 0; list-style: none; font-size: 0.85rem; color: var(--muted-foreground); }
.legs span { display: inline-block; width: 7.5em; color: var(--foreground); }
.legs b { font-weight: 600; color: #ddd0ae; }
.legs .ahead { opacity: 0.35; }

/* The legs are drawn as stops on a line. */
.legs li {
  position: relative;
  margin: 0;
  padding: 0.1rem 0 0.1rem 1rem;
  border-left: 2px solid #7a5a24;
  transition: opacity 0.3s;
}

.legs li::before {
  content: "";
  position: absolute;
  top: calc(50% - 4px);
  left: -5px;
  width: 8px;
  height: 8px;
  border-radius: 50%;
  background: var(--gold);
}
