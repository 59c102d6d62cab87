.slot { color: var(--primary-text); font-style: italic }
.sign { color: var(--muted-foreground) }

code { padding: 0; background: none; border: 0; font-size: 0.82rem; overflow-wrap: anywhere; white-space: pre-line }

.source { display: block; overflow-wrap: anywhere }

.tag {
  display: inline-block;
  flex: none;
  min-width: 1.75rem;
  padding: 0 0.35rem;
  border-radius: 5px;
  background: var(--label);
  color: var(--label-text);
  font: 600 0.8rem / 1.4rem var(--font-mono);
  text-align: center;
}
.tag.is-picked { outline: 0; background: var(--picked); color: #241c00; scroll-margin-block: 3rem 14rem }
