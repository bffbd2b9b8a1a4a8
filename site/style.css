@import "stet/look";

/* The build works the palette out from this color, so it's written here as well as in --ours. */
@palette { color: #27599b; gray: warm }

:root {
  --font-heading: "Iowan Old Style", "Palatino Linotype", Palatino, Georgia, "Liberation Serif", serif;
  --font-size: 15px;
  --radius: 8px;
  --ink: #2f2a26;
  --faded: #73695c;
  --paper: #fffaee;
  --parchment: #f1e6cd;
  --rule: #e2d5b7;
  --ours: #27599b;
  --ours-hover: color-mix(in srgb, var(--ours) 9.4%, transparent);
  --theirs: #b23a28;
  --gold: #e3ac2c;
  --pale-gold: #f0c24f;
  --right: #2c7240;
  --wrong: #9a4d00;
  --warning-height: 2.25rem;
}

html, body { background: var(--parchment); color: var(--ink) }

/* Whatever belongs to one side takes its color from --side. */
.ours { --side: var(--ours) }
.theirs { --side: var(--theirs) }

.page { max-width: 86rem; margin: auto; padding: 0 1rem 1.5rem; background: none; color: inherit }

.page > header {
  display: flex;
  flex-wrap: wrap;
  align-items: center;
  gap: 0.25rem 0.5rem;
  padding: 0.4rem 0.25rem;
}

.page > .alert { margin: 0 0 0.9rem }

h1 { margin: 0 auto 0 0; font-size: 1.7rem }
h2 { margin: 0; font-family: var(--font-heading); font-size: 1.35rem }
h2:focus { outline: none }

h3 {
  margin: 0;
  color: var(--faded);
  font-size: 0.72rem;
  letter-spacing: 0.08em;
  text-transform: uppercase;
}

dialog { background: var(--paper); color: var(--ink) }
dialog > h2 { margin-bottom: 0.9rem }

/* The page and its dialogs stop short of the warning about saving, so it keeps nothing out of reach. */
:root:has(.unsaved) { scroll-padding-bottom: var(--warning-height) }
.page.warned { padding-bottom: calc(1.5rem + var(--warning-height)) }
.page.warned dialog { bottom: var(--warning-height); max-height: calc(100dvh - 2rem - var(--warning-height)) }

main {
  display: grid;
  grid-template-columns: minmax(0, 1fr) 26.5rem;
  gap: 0.9rem;
}

.sheet {
  min-width: 0;
  border: 1px solid var(--rule);
  border-radius: 12px;
  background: var(--paper);
  box-shadow: 0 2px 0 var(--rule);
}

.border { display: flex; flex-direction: column; overflow: hidden }

/* There's always room for the longest news, so that the buttons don't move from day to day. */
.gazette {
  box-sizing: content-box;
  align-content: center;
  min-height: 2lh;
  margin: 0;
  padding: 0.35rem 1.1rem;
  font-family: var(--font-heading);
  font-size: 1.08rem;
  line-height: 1.3;
  text-align: center;
}

.arrow { flex: none; width: 0.9em; height: 0.9em; fill: currentColor }
.sign { flex: none; width: 1.6em; height: 1.2em }

@media (max-width: 56rem) {
  main { grid-template-columns: minmax(0, 1fr) }
}

@media (max-width: 34rem) {
  :root { --warning-height: 3rem }
  .page { padding-inline: 0.5rem }
  h1 { font-size: 1.3rem }
  .gazette { min-height: 3lh; font-size: 1rem }
}

@media (prefers-reduced-motion: reduce) {
  *, ::before { animation: none !important; transition: none !important }
}
