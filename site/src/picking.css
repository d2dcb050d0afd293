/* A finger can still scroll the page up and down from here. */
.drag-area { position: absolute; inset: 0; cursor: crosshair; touch-action: pan-y; user-select: none; }

/* The thumbs' inner edges point at the values, so each end sticks out by one thumb. */
.handles { width: auto; margin-inline: -16px; }
