@import "stet/look";

@palette { color: #17687a; gray: warm }

:root {
  --radius: 8px;
  --page-width: 78rem;
  --page-padding: clamp(0.6rem, 2.5vw, 2rem);
  --sure: #17687a;
  --guessed: #f5dc7a;
  --font-heading: "Iowan Old Style", Charter, "Bitstream Charter", Georgia, serif;
}

html, body { background: light-dark(#f6f2e9, #191715); }

main {
  display: grid;
  grid-template-columns: minmax(0, 1fr);
  gap: 1rem;
  max-width: var(--page-width);
  margin-inline: auto;
  overflow-x: clip;
  padding: 1.25rem var(--page-padding) 3rem;
}

h1 { width: fit-content; font-size: clamp(1.6rem, 4vw, 2rem); }
h2 { font-family: var(--font-heading); font-size: 1.45rem; }
h2, h3, p { margin-bottom: 0; }

/* A label from her line may be one long word, have several spaces or read from right to left. */
code { overflow-wrap: anywhere; white-space: pre-wrap; unicode-bidi: isolate; }

.masthead { display: flex; flex-wrap: wrap; gap: 0.75rem 1.5rem; align-items: center; justify-content: space-between; }

.paper { padding: 0.9rem 1.25rem 1.1rem; border: 1px solid var(--border); border-radius: 12px; background: var(--card); }
.steps { padding-top: 0.25rem; }
.steps [role=tabpanel] { margin: 0; padding-top: 0.9rem; }
.prose { max-width: 46rem; font-size: 0.95rem; }

/* The heading takes the focus only so that a screen reader reads out the new step. */
#step-heading { outline: none; }

@media (max-width: 40rem) {
  .steps [role=tablist] { display: grid; grid-template-columns: repeat(3, 1fr); gap: 0; }
}

/* The question's controls are at the foot of a laptop's window, so warnings go over the title.
   #notices holds Stet's own, such as for a save that fails. */
@media (min-width: 48rem) {
  :root { --warnings-left: calc(max(0px, 50% - var(--page-width) / 2) + var(--page-padding) - 0.5rem); }
  .toasts { --toasts-inset: 0.5rem auto auto var(--warnings-left); }
  #notices { inset: 1rem auto auto calc(var(--warnings-left) + 21.5rem); max-width: 21rem; margin: 0; translate: none; }

  /* In a wider font, or once she has scrolled, part of the title would still stick out.
     It's made transparent, and not hidden, so that a screen reader still has it. */
  .masthead:has(~ * .toast) > hgroup { opacity: 0; }
}
