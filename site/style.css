@import "stet/look";

@palette { color: #e3b654; gray: warm }

:root {
  --font-heading: "Iowan Old Style", "Palatino Linotype", Palatino, Georgia, serif;
  --radius: 8px;
  --night: #13111a;
  --ink: #16131c;
  --paper: #faf6ec;
  --gold: #e3b654;
  --coral: #ff6a55;
}

.museum {
  display: grid;
  grid-template-columns: minmax(0, 1fr) 21.5rem;
  height: 100dvh;
}

.halls { display: grid; grid-template-rows: minmax(0, 1fr) auto; min-height: 0; }
.stage { position: relative; overflow: hidden; background: var(--night); }

.panel {
  display: flex;
  flex-direction: column;
  gap: 0.75rem;
  padding: 1rem 1.25rem;
  overflow-y: auto;
  border-left: 1px solid var(--border);
  background: #1b1822;
}

.panel > * { flex: none; }
.panel h1 { margin: 0; font-size: 1.45rem; line-height: 1.15; color: var(--gold); }

.panel h3 {
  margin: 0.35rem 0 -0.25rem;
  font: 600 0.7rem var(--font-sans);
  letter-spacing: 0.08em;
  text-transform: uppercase;
  color: var(--muted-foreground);
}

.page { display: flex; flex-direction: column; gap: 0.75rem; }
.panel p { margin: 0; }
.hint { font-size: 0.82rem; color: var(--muted-foreground); }

.address {
  padding: 0.5rem 0.65rem;
  border-radius: var(--radius);
  background: var(--night);
  font: 0.76rem/1.5 ui-monospace, monospace;
  color: #ddd0ae;
  user-select: all;
}
