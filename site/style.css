@import "stet/look";

/* Plum is the brand's color, which leaves green and amber free to mean in reach and out of it. */
@palette { color: #7a3e8e; gray: warm }

/* Text and controls are large, since people use this with one hand and a baby in the other. */
:root {
  --font-size: 17px;
  --spacing: 4.5px;
  --radius: 0.75rem;
  --font-heading: "Iowan Old Style", Charter, Georgia, serif;
}

button:not(.plain), .button, select, input:not([type=checkbox], .multi-select *) { min-height: 2.6rem }
button.icon { min-width: 2.6rem }

/* For a control that can't go inside its label. */
.field { display: grid; gap: 0.35rem }
.field > input { width: 100% }

.sign-in { width: 100%; max-width: 24rem; margin-inline: auto }
.signed-out { visibility: hidden }
.sign-in-again { width: 26rem; border: 0; background: none; box-shadow: none }
.sign-in-again[open] { display: grid; gap: 1rem }
.sign-in-again > .row { order: -1 }
.sign-in-again::backdrop { background: var(--background) }
fieldset[name=code] { display: contents }

.home-card { display: flex; align-items: center; gap: 1rem; color: inherit; text-decoration: none }
.home-card:hover { border-color: var(--primary) }
.home-card h2 { flex: 1; margin: 0 }

/* Green always means within reach, and amber that something she needs isn't. */
:root {
  --reach: light-dark(#1d6b45, #7fd6a5);
  --reach-wash: light-dark(#e9f5ec, #16281e);
  --short: light-dark(#8a4b00, #f5bd6b);
  --short-wash: light-dark(#fdf1dc, #33250f);
}

/* Blue is for what's kept cold, and red for what's kept from the child. */
:root {
  --cold: light-dark(#175a96, #8cc4f5);
  --hazard: light-dark(#a8261f, #f7a199);
}

.modal { width: 34rem }
.modal > h2 { margin-block: 0 1rem }
.modal footer .danger { margin-inline-start: auto }

.cards {
  display: grid;
  grid-template-columns: repeat(auto-fill, minmax(min(19rem, 100%), 1fr));
  gap: 1.25rem;
  align-items: start;
}

/* On a phone the nav is at the bottom, and a toast mustn't cover it. */
@media (width < 48rem) {
  .toasts { --toasts-inset: auto 1rem 4.5rem auto }
}

.brand span { max-width: min(14rem, 55vw); overflow: hidden; text-overflow: ellipsis; white-space: nowrap }

/* On a tablet the nav is still on top, and six tabs only fit without their icons. */
@media (44rem <= width < 70rem) {
  .shell > header nav svg, .shell > header .wide-only { display: none }
  .shell > header nav a { padding-inline: 0.55rem; font-size: 0.95rem }
  .brand span { max-width: 16vw }
}
