aside { display: grid; align-content: start; gap: 0.5rem; min-width: 0 }
header { display: flex; align-items: center; min-height: 2.5rem }
h2 { flex: 1; color: var(--muted-foreground); font: 600 0.75rem var(--font-sans); letter-spacing: 0.08em; text-transform: uppercase }
p { font-size: 0.8rem }

aside :global([role="tree"]) { max-height: 60dvh; border: 0; background: none }
aside :global([role="treeitem"]) { height: auto; min-height: 2.1rem; padding-block: 0.2rem }

.context { display: flex; flex: 1; align-items: center; gap: 0.45rem; min-width: 0 }
/* A group that doesn't fit beside its name goes below it, so that the name isn't squeezed. */
.title { display: flex; flex: 1; flex-wrap: wrap; align-items: baseline; gap: 0 0.45rem; min-width: 0; overflow-wrap: anywhere }
.group { color: var(--muted-foreground); font-style: italic }
.count { color: var(--reading-1); font-size: 0.8rem; font-weight: 600 }

@media (max-width: 48rem) {
  aside :global([role="tree"]) { max-height: 9.5rem }
  p { display: none }
}
