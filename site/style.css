@import "stet/look";

@palette { color: #c2410c; gray: warm }

:root {
  --radius: 12px;
  --font-heading: "Iowan Old Style", Charter, "Bitstream Charter", Georgia, serif;
}

dialog { overflow-wrap: anywhere }
.stats { margin-bottom: 2rem }
.named { display: flex; align-items: center; gap: .625rem }
.named b { font-weight: 500 }
a.person { color: inherit; text-decoration: none }
a.person:hover { color: var(--primary-text) }
.badges { display: flex; flex-wrap: wrap; gap: .25rem }

/* A note's words, away from the wall. */
.quoted {
  max-height: 12rem;
  margin: 0;
  padding-inline-start: .75rem;
  border-inline-start: 3px solid var(--border);
  overflow-y: auto;
  color: inherit;
  font: 1.0625rem/1.5 var(--font-heading);
  white-space: pre-line;
}

/* Each of a team's possible colors is a class, which sets a mark, a paper and an ink. */
.coral { --hue: 32 }
.amber { --hue: 78 }
.olive { --hue: 115 }
.green { --hue: 150 }
.teal { --hue: 185 }
.cyan { --hue: 220 }
.blue { --hue: 258 }
.violet { --hue: 302 }
.pink { --hue: 350 }
.coral, .amber, .olive, .green, .teal, .cyan, .blue, .violet, .pink, .slate {
  --chroma: .14;
  --team: oklch(.69 var(--chroma) var(--hue));
  --team-paper: light-dark(
    oklch(.968 calc(var(--chroma) * .17) var(--hue)),
    oklch(.27 calc(var(--chroma) * .24) var(--hue))
  );
  --team-ink: light-dark(
    oklch(.42 calc(var(--chroma) * .7) var(--hue)),
    oklch(.85 calc(var(--chroma) * .6) var(--hue))
  );
}
.slate { --hue: 255; --chroma: .03 }

/* Signing in */
.sign-in { width: 100%; max-width: 24rem; margin-inline: auto }
.signed-out { visibility: hidden }
.sign-in-again { width: 26rem; border: 0; background: none; box-shadow: none }
.sign-in-again[open] { display: grid; gap: 1rem }
.sign-in-again > .row { order: -1 }
.sign-in-again::backdrop { background: var(--background) }
fieldset[name=code] { display: contents }
