/* lane_pixels, in strip.stet, allows for the room that's taken from the lanes here. */
.overview { display: grid; grid-template-columns: minmax(0, 1fr); gap: 20px; }
.map { position: relative; min-height: 14rem; }

@media (min-width: 900px) {
  .overview:has(.map) { grid-template-columns: minmax(0, 1fr) 260px; }
}

.strip { display: grid; grid-template-columns: 4.5rem minmax(0, 1fr); gap: 3px 0; align-items: center; }
.strip > div { position: relative; grid-column: 2; }

.ends { display: flex; justify-content: space-between; gap: 1rem; color: var(--muted-foreground); font-size: 0.8rem; overflow-wrap: anywhere; }
.ends :last-child { text-align: end; }
.ends b { color: var(--foreground); }

.selection {
  position: absolute;
  inset-block: 0;
  display: flex;
  align-items: start;
  justify-content: center;
  border-radius: 4px;
  background: #ffffff1f;
  box-shadow: inset 0 0 0 2px #fff, 0 0 0 2px #123e48;
  pointer-events: none;
}
.selection span, .prompt { padding: 0.1rem 0.5rem; border-radius: 1rem; background: #123e48; color: #fff; font-size: 0.78rem; white-space: nowrap; }
.selection span { margin-top: 6px; }
.prompt { position: absolute; top: 6px; left: 50%; translate: -50%; }

.ruler { height: 1.3rem; color: var(--muted-foreground); font-size: 0.7rem; }
.ruler span { position: absolute; translate: -50%; padding-top: 4px; background: linear-gradient(currentColor 0 0) top / 1px 4px no-repeat; }

.lane-name { grid-column: 1; color: var(--muted-foreground); font-size: 0.8rem; }
.lane-name.asked { color: var(--primary-text); font-weight: 700; }
.lane { height: 1.6rem; border-radius: 4px; background: var(--secondary); }
.lane.asked { background: var(--selected); box-shadow: 0 0 0 1px var(--primary); }

.bar {
  position: absolute;
  inset-block: 0;
  container-type: inline-size;
  display: flex;
  gap: 0.5rem;
  align-items: center;
  justify-content: center;
  min-width: 4px;
  min-height: 0;
  padding: 0;
  overflow: hidden;
  border-radius: 4px;
  box-shadow: inset 0 0 0 1px #0003;
  color: #211a12;
  font-size: 0.78rem;
  font-weight: 600;
  white-space: nowrap;
}
.bar small { color: inherit; font-size: 0.72rem; font-weight: 400; }

.mark.open { box-shadow: inset 0 0 0 2px #123e48; }
button.bar:hover { filter: brightness(1.08); }
.unseen { background: repeating-linear-gradient(135deg, #e4e1d8 0 5px, #d3cfc4 5px 10px); pointer-events: none; }

.outcome { margin-top: 0.35rem; }
.lane-name.outcome { color: var(--foreground); font-weight: 700; }
.piece { background: var(--sure); box-shadow: inset 0 0 0 1px var(--card); color: #fff; }
.piece.guessed { background: var(--guessed); color: #211a12; }
.cut { position: absolute; inset-block: 0; border-left: 1px dashed #fffd; }

.legend { display: flex; flex-wrap: wrap; gap: 0 1rem; margin-block: 0.15rem -0.55rem; color: var(--muted-foreground); font-size: 0.75rem; }
.key::before { content: ""; display: inline-block; width: 0.65rem; height: 0.65rem; margin-right: 0.35rem; border-radius: 2px; background: var(--sure); }
.key.guessed::before { background: var(--guessed); }
.tip { margin-inline-start: auto; }

/* A bar drops the words that it has no room for. Its tooltip still has them. */
@container (max-width: 9rem) { .bar small { position: absolute; opacity: 0; } }
@container (max-width: 3.5rem) { .mark span { font-size: 0; } .mark span::first-letter { font-size: 0.78rem; } }
@container (max-width: 0.85rem) { .bar span { opacity: 0; } }

@media (max-width: 40rem) {
  .strip { grid-template-columns: 0 minmax(0, 1fr); row-gap: 1px; }
  .lane-name { grid-column: 2; font-size: 0.7rem; }
  .lane.outcome, .tip { margin: 0; }
}
