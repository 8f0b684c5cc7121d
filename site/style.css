@import "stet/look";

@palette { color: #1d6b45; gray: warm }

:root {
  --ball: #dcef4f;
  --grass: #17553a;
  --clay: light-dark(#a8441c, #f2a07b);
  --radius: 10px;
  --font-size: 15px;
  --font-heading: "Iowan Old Style", Charter, Georgia, serif;
}

.ball { width: 1.5rem; height: 1.5rem; fill: none; stroke: var(--grass); stroke-width: 1.3 }
.ball circle { fill: var(--ball) }

/* A panel of mown grass, with a chalk line around it. */
.court {
  display: grid;
  gap: 1rem;
  padding: 2rem 2.25rem;
  border-radius: calc(var(--radius) * 1.5);
  color: white;
  background: repeating-linear-gradient(90deg, transparent 0 4rem, #ffffff09 4rem 8rem), var(--grass);
  outline: 2px solid #ffffff55;
  outline-offset: -.75rem;
}

/* A name in a sentence may be one word that's wider than the screen. */
h2, legend, p { overflow-wrap: anywhere }

.bare { margin: 0; padding: 0; list-style: none }

/* These space their children with gaps, so they don't need the look's margins for running text. */
:is(.court, .hit, .suggestion, .band) :is(p, ul, ol, h1, h2, h3) { margin-block: 0 }

.groups { gap: 2rem }
.columns { align-items: start }
.bands { display: grid; grid-template-columns: repeat(auto-fit, minmax(min(17rem, 100%), 1fr)); gap: 1rem }

.name-tag { display: inline-flex; align-items: center; gap: .5rem; min-width: 0; vertical-align: middle }
.name-tag .name { overflow-wrap: anywhere }
td .name-tag { padding-block: .2rem }
.me { color: inherit; text-decoration: none }
.brand { flex: none }

/* A coach's seven links have to fit across a tablet. On a phone, they move to the bottom. */
@media (max-width: 72rem) { .me .name { display: none } }
@media (48rem < width < 62rem) { .shell > header nav svg { display: none } }
@media (48rem < width < 70rem) { .coaching > header nav svg { display: none } }
@media (48rem < width < 58rem) { .coaching .brand { gap: 0; font-size: 0 } }
@media (width < 22rem) { .coaching > header nav a { font-size: .625rem } }
.coaching .me .name { max-width: 7rem; overflow: hidden; text-overflow: ellipsis; white-space: nowrap }

/* Three of the introductions' columns wrap, and have to leave room for the buttons on a tablet. */
#sent .wrap { min-width: 7rem; overflow-wrap: anywhere }

.sign-in { width: 100%; max-width: 24rem; margin-inline: auto }
.signed-out { visibility: hidden }
.sign-in-again { width: 26rem; border: 0; background: none; box-shadow: none }
.sign-in-again[open] { display: grid; gap: 1rem }
.sign-in-again > .row { order: -1 }
.sign-in-again::backdrop { background: var(--background) }
fieldset[name=code] { display: contents }
