@import "stet/look";

@palette { color: #e3b654; gray: warm }

:root {
  --font-heading: "Iowan Old Style", "Palatino Linotype", Palatino, Georgia, serif;
  --radius: 8px;
  --night: #13111a;
  --ink: #16131c;
  --paper: #faf6ec;
  --gold: #e3b654;
  --coral: #ff6a55;
}

.museum {
  display: grid;
  grid-template: "halls masthead" auto "halls panel" minmax(0, 1fr) / minmax(0, 1fr) 21.5rem;
  height: 100dvh;
  background: #1b1822;
}

.masthead {
  grid-area: masthead;
  display: grid;
  grid-template-columns: 1fr auto;
  align-items: center;
  padding: 0.75rem 0.75rem 0.25rem 1.25rem;
}

.masthead h1 { margin: 0; font-size: 1.4rem; line-height: 1.15; color: var(--gold); }
.masthead p { grid-column: 1 / -1; margin: 0; }

.halls { grid-area: halls; display: grid; grid-template-rows: minmax(0, 1fr) auto; min-height: 0; }
.stage { position: relative; overflow: hidden; background: var(--night); }
.toasts { --toasts-inset: 5rem 22.5rem auto auto; }

.panel { grid-area: panel; display: grid; grid-template-rows: auto minmax(0, 1fr); }
.panel [role="tablist"] { margin: 0 1.25rem; }
:where(.panel) p { margin: 0; }

.panel h3 {
  margin: 0.2rem 0 -0.3rem;
  font: 600 0.7rem var(--font-sans);
  letter-spacing: 0.08em;
  text-transform: uppercase;
  color: var(--muted-foreground);
}

.page {
  display: flex;
  flex-direction: column;
  gap: 0.7rem;
  margin: 0;
  padding: 0.85rem 1.25rem;
  overflow-y: auto;
  scrollbar-width: thin;
}

.page > * { flex: none; }
.hint { font-size: 0.82rem; color: var(--muted-foreground); }

/* On a phone, the panel is below the halls, and the whole page scrolls. */
@media (max-width: 46rem) {
  .museum { grid-template: "masthead" "halls" max(min(66dvh, 34rem), 19rem) "panel" / minmax(0, 1fr); height: auto; min-height: 100dvh; }
  html { scroll-padding-bottom: 3.75rem; } /* The bar with Next may be there. */
  .masthead { padding: 0.25rem 0.25rem 0.5rem 0.75rem; }
  .toasts { --toasts-inset: auto 1rem 4.5rem auto; }
  .panel { box-sizing: border-box; width: min(100%, 23rem); margin-inline: auto; }
}

@media (max-height: 34rem) {
  .masthead p { display: none; }
}
