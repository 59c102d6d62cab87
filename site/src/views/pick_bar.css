footer {
  position: fixed;
  inset: auto 0 0;
  z-index: 5;
  display: flex;
  flex-wrap: wrap;
  align-items: center;
  gap: 0.4rem 0.5rem;
  min-height: 3.25rem;
  padding: 0.5rem max(1.5rem, (100vw - 81rem) / 2);
  border-top: 2px solid var(--picked);
  background: var(--sheet);
}

footer.is-idle { border-top-color: var(--border); color: var(--muted-foreground) }
p { flex: 1 1 12rem; min-width: 0; overflow: hidden; text-overflow: ellipsis; white-space: nowrap }
strong { margin-inline-start: 0.3rem }

/* A phone has no keys, so the bar only takes room once a row has been picked. */
@media (max-width: 48rem) {
  footer.is-idle { display: none }
}
