/* These are the colors of a landscape, so they're the same in dark mode. */
svg { display: block; width: 100%; height: auto; }
polyline { fill: none; stroke-linejoin: round; }

/* Its own layer saves repainting every tree while something is dragged over it. */
.picture { border-radius: var(--radius); will-change: transform; }

.sample { border-radius: 5px; }

.ground { fill: #93a067; }
.field.tone-0 { fill: #a9ab6e; }
.field.tone-1 { fill: #829659; }
.field.tone-2 { fill: #ab9f6c; }
.field.tone-3 { fill: #8ba262; }
.furrows { stroke: #3b3f1a1c; stroke-width: 44; stroke-dasharray: 1.5 3.5; }

.shade { fill: #10200f59; }
.sunlit { fill: #e6ffb01f; }
.crown.tone-0 { fill: #2d5633; }
.crown.tone-1 { fill: #386438; }
.crown.tone-2 { fill: #436f3a; }
.crown.tone-3 { fill: #315e42; }

.roof { fill: #dfe3e4; }
.roof.tone-1 { fill: #b9694a; }
.roof.tone-2 { fill: #9db7c6; }

.banks { stroke: #5c7f4b; }
.stream { stroke: #4b8ca3; }
.current { stroke: #3f7c96; }

.roadway { --width: 7px; --surface: #e9e6dc; }
.way-road { --width: 15px; }
.way-street { --width: 12px; }
.way-track { --width: 10px; }
.way-path { --width: 3px; }
.surface-paved { --surface: #5b5f66; }
.surface-unpaved { --surface: #dfb382; }
.verge { stroke: #cbc09a; stroke-width: calc(var(--width) + 4px); }
.bed { stroke: var(--surface); stroke-width: var(--width); }
.way-track .verge, .way-path .verge, .way-unsure .verge { stroke: #4a552c40; }
.way-track .center { stroke: #7f9355; stroke-width: 3.5; }
.way-unsure .bed { stroke-dasharray: 12 5; }
.way-road.surface-paved .center { stroke: #eee9d6; stroke-dasharray: 7 7; }

.deck { fill: #8b8e92; }
.wall { stroke: #f4f1e8; stroke-width: 3; }
.sand { fill: #e6c79a; }
.shallows { fill: #5a9bb0d0; }
.puzzle { fill: #fff7e0; stroke: #6b4e00; stroke-width: 1.5; stroke-dasharray: 3 2; }
text { fill: #6b4e00; font: 700 16px var(--font-sans); text-anchor: middle; }

.undergrowth { stroke: #1f3d26; stroke-width: 30; }
.puffs { fill: #f5f7f9; filter: blur(3px); }
.cloud .guess { stroke: #44525c; }
.gloom { fill: #26332f; filter: blur(2px); }
.guess { stroke: #fff; stroke-width: 2; stroke-dasharray: 1 6; stroke-linecap: round; }
