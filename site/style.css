@import "stet/look";

@palette { color: #e3b654; gray: warm }

:root {
  --font-heading: "Iowan Old Style", "Palatino Linotype", Palatino, Georgia, serif;
  --radius: 8px;
  --night: #13111a;
  --ink: #16131c;
  --paper: #faf6ec;
  --gold: #e3b654;
  --coral: #ff6a55;
}

.museum {
  display: grid;
  grid-template-columns: minmax(0, 1fr) 21.5rem;
  height: 100dvh;
}

.stage { position: relative; background: var(--night); }
