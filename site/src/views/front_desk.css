.tools { display: flex; gap: 0.15rem; margin-top: -0.4rem; }
.tools button { flex: 1; flex-direction: column; gap: 0.1rem; height: auto; padding: 0.35rem 0; font-size: 0.72rem; }

.postcards { display: flex; justify-content: space-between; }
.postcards button { box-sizing: content-box; width: 32px; padding: 0; border: 5px solid var(--paper); border-radius: 2px; }
.postcards button:hover { outline: 2px solid var(--gold); }

.ways { display: flex; flex-wrap: wrap; gap: 0.5rem; }
.ways button { flex: auto; height: 2.75rem; padding-inline: 0.5rem; font-size: 0.95rem; }
.whereabouts { margin-top: -0.35rem; text-align: center; }

form { display: grid; grid-template-columns: minmax(0, 1fr) auto; gap: 0.5rem; }
form p { grid-column: 1 / -1; font-size: 0.82rem; }
