@import "stet/look";

@palette { color: #1f5f7a; gray: warm; buttons: ink }

:root {
  --radius: 8px;
  --font-spoken: "Iowan Old Style", Charter, "Palatino Linotype", Georgia, "Liberation Serif", serif;
  --font-heading: var(--font-spoken);
  --paper: light-dark(#f7f4ee, #161514);
  --sheet: light-dark(#fffefb, #201e1c);

  /* The readings of a clash: the whole command, and then its one or two rivals. */
  --reading-0: light-dark(#1b6584, #7cc4e4);
  --reading-1: light-dark(#b3401c, #f59c7a);
  --reading-2: light-dark(#77439c, #cfa6ee);
  --guess: light-dark(#80600b, #e0bf62);

  /* Yellow is kept for labels, and for the row that one has picked. */
  --label: light-dark(#fbe9a4, #4f4317);
  --label-text: light-dark(#463700, #fbe9a4);
  --picked: light-dark(#d9a400, #e0bf62);
}

html, body { background: var(--paper) }
.segmented { display: flex; flex: 0 1 auto; flex-wrap: wrap; max-width: 100%; height: auto }
h1, h2, h3, p { margin: 0 }

.spoken { font-family: var(--font-spoken); font-size: 1.15em }

.panel { display: grid; grid-template-columns: minmax(0, 1fr); gap: 1rem }
.panel > header { display: flex; flex-wrap: wrap; align-items: end; justify-content: space-between; gap: 0.75rem }
.panel > header h2 { font: 2rem / 1.2 var(--font-spoken) }

/* Wherever a guess is shown, it has a dashed edge. */
.badge.guessed { outline: 1px dashed var(--guess); outline-offset: -1px; background: none; color: var(--guess) }

.sheet-card { background: var(--sheet); border: 1px solid var(--border); border-radius: 12px }

.chips { display: flex; flex-wrap: wrap; gap: 0.35rem; margin: 0; padding: 0; list-style: none }
.chips li { margin: 0; padding: 0.1rem 0.6rem; border: 1px solid var(--border); border-radius: var(--radius) }
.chips li.more { align-self: center; border: 0 }
.chips code { padding: 0; border: 0; background: none; color: var(--muted-foreground); font-size: 0.75rem }

/* A hint is kept out of its field's label, so that the field has a short name to say. */
.hint { margin-top: -0.6rem; font-size: 0.82rem }

textarea.lines { min-height: 12rem; max-height: 45dvh; font-family: var(--font-mono) }

/* A dialog hangs from the top, so that its fields stay put while its preview grows. */
dialog.roomy { width: min(52rem, 100vw - 1rem); max-width: none; max-height: 90dvh; margin-top: 5dvh; padding: 1.5rem }
dialog.roomy h2 { font: 1.5rem / 1.2 var(--font-spoken) }

/* Toasts keep clear of the bar along the bottom. */
.toasts { --toasts-inset: auto 1rem 4.5rem auto }
