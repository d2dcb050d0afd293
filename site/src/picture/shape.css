/* Like the picture, it has the same colors in dark mode. */
.shape { position: absolute; inset: 0; width: 100%; height: 100%; border-radius: var(--radius); background: #e9ecd9; }

polyline { fill: none; stroke-linecap: round; stroke-linejoin: round; }
.picked { stroke: #f08a5d; stroke-width: 18; }
.casing { stroke: #123e48; stroke-width: 8; }
.part { stroke: var(--sure); stroke-width: 6; }
.part.guessed { stroke: var(--guessed); }

.joint { fill: #fff; }
.dark-dot { fill: #123e48; }
.start { fill: #fff; stroke: #123e48; stroke-width: 2.5; }
text { fill: #123e48; stroke: #e9ecd9; stroke-width: 3; paint-order: stroke; font: 700 12px var(--font-sans); text-anchor: middle; }
