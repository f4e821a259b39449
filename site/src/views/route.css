.summary { display: flex; align-items: start; gap: 0.85rem; }
.framed { flex: none; box-sizing: content-box; width: 80px; border: 5px ridge #c9a14f; }
.news { min-height: 2.4em; font: 1.1rem/1.2 var(--font-heading); color: var(--gold); }
.length { font-size: 0.85rem; }

.legs { margin: 0; padding-left: 1.75rem; font-size: 0.85rem; color: var(--muted-foreground); }
.legs li { margin: 0; padding: 0.1rem 0; transition: opacity 0.3s; }
.legs span { display: inline-block; width: 7.5em; color: var(--foreground); }
.legs b { font-weight: 600; color: #ddd0ae; }
.legs .ahead { opacity: 0.35; }
