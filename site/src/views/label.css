.compass {
  display: grid;
  grid-template: ". up ." "left own right" ". down ." / auto auto auto;
  place-content: center;
  place-items: center;
  gap: 0.6rem;
}

.framed {
  grid-area: own;
  box-sizing: content-box;
  width: 144px;
  border: 8px ridge #c9a14f;
}

.neighbor, .outer-wall { box-sizing: content-box; width: 48px; padding: 0; border: 2px solid #7a5a24; border-radius: 0; }
.neighbor:hover { border-color: var(--gold); }
.outer-wall { display: grid; place-items: center; height: 48px; border-style: dashed; font-size: 0.7rem; text-align: center; }
.to-left { grid-area: left; }
.to-right { grid-area: right; }
.to-up { grid-area: up; }
.to-down { grid-area: down; }

/* A number lies in an empty corner of the compass, so no picture shifts as it comes and goes. */
.neighbor { position: relative; }
.his-number { position: absolute; font-size: 0.75rem; line-height: 1; white-space: nowrap; }
.to-left .his-number, .to-right .his-number { top: calc(100% + 0.45rem); left: 50%; translate: -50%; }
.to-up .his-number, .to-down .his-number { top: 50%; left: calc(100% + 0.45rem); translate: 0 -50%; }

.hint { text-align: center; }

.scores { display: flex; justify-content: space-between; margin: 0; }
.scores div { display: block; }
.scores dt { font-size: 0.78rem; color: var(--muted-foreground); }
.scores dd { margin: 0; font: 1.2rem var(--font-heading); }

.shortlist { display: flex; justify-content: space-between; margin: 0; padding: 0; list-style: none; }
.shortlist li { margin: 0; }
.shortlist button { display: grid; gap: 0.2rem; width: 48px; padding: 0; border-radius: 0; font-size: 0.75rem; text-align: center; }
.shortlist :global(.print) { outline: 1px solid #7a5a24; }
.shortlist button:hover :global(.print) { outline: 2px solid var(--gold); }
.shortlist [aria-current] :global(.print) { outline: 3px solid var(--coral); }

.row button { flex: 1; }

.address {
  padding: 0.5rem 0.65rem;
  border-radius: var(--radius);
  background: var(--night);
  font: 0.76rem/1.5 ui-monospace, monospace;
  color: #ddd0ae;
  user-select: all;
}
