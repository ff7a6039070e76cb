@import "stet/look";

/* Berry on warm paper. Honey always stands for your own side of a couple, and rose for the other. */
@palette { color: #9d2852; gray: warm }

:root {
  --radius: 0.75rem;
  --font-size: 1rem;
  --font-heading: "Iowan Old Style", "Palatino Linotype", Palatino, Georgia, "Liberation Serif", serif;
  --spacing: 4.5px;
  --background: light-dark(#fdf8f3, #1a1516);
  --honey: light-dark(#fdeccb, #3d2f17);
  --rose: light-dark(#fce1e4, #42212a);
}

main { overflow-wrap: anywhere }
.flow > section { border-top: 1px solid var(--border) }
h1, h2, h3 { font-family: var(--font-heading); letter-spacing: -0.01em }
h1 { font-size: 2.125rem }
h2 { font-size: 1.5rem }
h3 { font-size: 1.25rem }

.brand {
  display: inline-flex;
  align-items: center;
  gap: 0.6rem;
  color: var(--foreground);
  font: 600 1.2rem var(--font-heading);
  text-decoration: none;
}
.brand img { width: 2.45rem; height: 1.75rem }

.alert { max-width: none }
.top { align-items: start }
.field { display: grid; gap: 0.35rem; align-content: start }
.field-and-button { display: grid; grid-template-columns: 1fr auto; gap: 0.5rem; align-items: start }
.field-and-button input { width: 100% }

.with-aside { display: grid; gap: 2rem; grid-template-columns: minmax(0, 1fr); align-items: start }
@media (min-width: 56rem) {
  .with-aside { grid-template-columns: minmax(0, 1fr) 24rem }
}
.tips h3 { margin: 0 0 0.3rem }
.tips p { margin: 0 0 1.5rem; color: var(--muted-foreground) }

.cards {
  display: grid;
  grid-template-columns: repeat(auto-fill, minmax(min(19rem, 100%), 1fr));
  gap: 1.25rem;
  padding: 0;
  list-style: none;
}
.cards > li { display: grid; align-content: space-between; gap: 1.25rem; margin: 0 }

/* These have people's own words in them, which may be wider than the card. */
.cards :is(button, .button, .status), .profile .badge { max-width: 100%; height: auto; white-space: normal }

.eyebrow {
  margin: 0;
  color: var(--primary-text);
  font: 600 0.75rem var(--font-sans);
  letter-spacing: 0.08em;
  text-transform: uppercase;
}

.emblem {
  display: grid;
  flex: none;
  place-items: center;
  width: 3.25rem;
  height: 3.25rem;
  border-radius: 50%;
  background: var(--rose);
  color: var(--primary-text);
}
.emblem svg { width: 1.5rem; height: 1.5rem }

.nothing-yet {
  display: grid;
  justify-items: center;
  align-content: start;
  gap: 0.75rem;
  padding: 3rem 1.5rem;
  border: 1px solid var(--border);
  border-radius: 1.25rem;
  background: var(--card);
  text-align: center;
}
.nothing-yet h2 { margin: 0 }
.nothing-yet p { max-width: 32rem; color: var(--muted-foreground) }

/* A matchmaker's reason is drawn as a note that they've passed. */
.notes { display: grid; grid-template-columns: repeat(auto-fit, minmax(14rem, 1fr)); gap: 1.25rem }
.note {
  display: grid;
  align-content: space-between;
  gap: 0.75rem;
  margin: 0;
  padding: 1.25rem;
  border-radius: 0.25rem;
  background: var(--honey);
  box-shadow: 0 2px 6px #0002;
  rotate: -0.8deg;
}
.note.theirs { background: var(--rose); rotate: 0.8deg }
.note figcaption { color: var(--foreground); font-size: 0.875rem }
.note figcaption::before { content: "— " }
blockquote {
  margin: 0;
  padding: 0;
  border: 0;
  color: var(--foreground);
  font: italic 1.2rem / 1.4 var(--font-heading);
  white-space: pre-line;
}

.sign-in { width: 100%; max-width: 24rem; margin-inline: auto }
.signed-out { visibility: hidden }
.sign-in-again { width: 26rem; border: 0; background: none; box-shadow: none }
.sign-in-again[open] { display: grid; gap: 1rem }
.sign-in-again > .row { order: -1 }
.sign-in-again::backdrop { background: var(--background) }
fieldset[name=code] { display: contents }
