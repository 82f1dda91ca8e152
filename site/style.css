@import "stet/look";
@palette { color: #f0a860; gray: cool; }

html, body { margin: 0; background: #0b1120; }

main {
  --background: #0b1120;
  display: grid;
  grid-template:
    "headline headline side" auto
    "tools map side" minmax(0, 1fr)
    "timeline timeline side" auto / auto minmax(0, 1fr) 20rem;
  height: 100dvh;
  background: var(--background);
}

aside { grid-area: side; overflow-y: auto; border-left: 1px solid var(--border); font-size: 0.85rem; }
aside > * { margin: 0; padding: 0.8rem 1rem; border-bottom: 1px solid var(--border); }
aside > :last-child { border-bottom: none; }
aside section { display: grid; gap: 0.5rem; }
aside p { margin: 0; }
h1 { height: 3rem; color: #ffc890; font: 600 1.2rem/1.2 Georgia, serif; }
h2 { margin: 0; font-size: 0.95rem; }

/* What's put away is only hidden, so that it comes back as it was left. */
main.map-only { grid-template: "map" minmax(0, 1fr) / minmax(0, 1fr); height: 100dvh; }
main.map-only > :is(header, .tools, footer, aside) { display: none; }

/* On a phone the parts are stacked, and the page scrolls under the bar. */
@media (max-width: 50rem) {
  main { --stuck-bar: 4.75rem; grid-template: "headline" "map" min(80vw, 65dvh) "tools" "timeline" "side" / minmax(0, 1fr); height: auto; }
  aside { border-left: none; }
}
