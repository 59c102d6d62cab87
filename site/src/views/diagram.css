figure { margin: 0; max-width: 100% }
.reading-0 { --ink: var(--reading-0) }
.reading-1 { --ink: var(--reading-1) }
.reading-2 { --ink: var(--reading-2) }

.said { display: block; font: 2rem / 1.3 var(--font-spoken); overflow-wrap: anywhere }

.exact { padding-block: 0.7rem; text-align: center }
.words { display: flex; gap: 0.5rem }
.exact .said { padding-inline: 0.5rem }

.over, .under { position: relative; min-width: 3rem; height: 0.75rem; border: 2px solid var(--ink) }
.over { border-bottom: 0; border-radius: 7px 7px 0 0 }
.under { border-top: 0; border-radius: 0 0 7px 7px }

.over::after, .under::after {
  content: attr(data-label);
  position: absolute;
  left: 50%;
  padding-inline: 0.35rem;
  background: var(--sheet);
  color: var(--ink);
  font: 700 0.8rem / 1rem var(--font-mono);
  translate: -50% 0;
}
.over::after { top: calc(-0.5rem - 1px) }
.under::after { bottom: calc(-0.5rem - 1px) }

.guess { display: flex; flex-wrap: wrap; align-items: baseline; justify-content: center; gap: 0.25rem 0.9rem; text-align: center }
.guess .said { font-size: 1.7rem }
.alike { color: var(--guess); font-size: 1.5rem }
.sounds { display: block; padding-top: 0.2rem; border-top: 2px dotted var(--ink); color: var(--ink); font: 0.78rem / 1.5 var(--font-mono) }
mark { padding-inline: 0.2rem; border-radius: 3px; background: var(--ink); color: var(--sheet); font-weight: 700 }
