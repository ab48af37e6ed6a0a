@import "stet/look";

@palette { color: #17698c }

/* ## Signing in */

main.narrow { max-width: 32rem }
.banner { padding: 1.5rem 1.5rem 5rem }
.banner strong { font-size: 1.75rem; letter-spacing: -.02em }
.sign-in h1 { font-size: 1.25rem }
.signed-out { visibility: hidden }
.sign-in-again { width: 26rem; border: 0; background: none; box-shadow: none }
.sign-in-again[open] { display: grid; gap: 1rem }
.sign-in-again > .row { order: -1 }
.sign-in-again::backdrop { background: var(--background) }

/* ## The bar at the top */

.account { flex-wrap: nowrap; color: inherit; text-decoration: none; --gap: .5rem }
.waiting {
  margin-inline-start: .35em; padding-inline: .45em; border-radius: 1em;
  font-size: .85em; font-weight: 700; color: #fff; background: #b84e0c;
}

/* On a tablet, the bar only has room for the links. */
.spare { max-width: 9rem; overflow: hidden; white-space: nowrap; text-overflow: ellipsis }
@media (48rem <= width < 72rem) { .spare, .shell > header nav svg { display: none } }

/* ## Shared parts */

.tight { --gap: .5rem }
.next-topic { margin-top: 2rem }
.sheet { width: 100%; max-width: 38rem; margin-inline: auto }
.hint { margin-top: .375rem; font-size: .8125rem; color: var(--muted-foreground) }
.row-buttons { display: flex; justify-content: end; gap: .25rem }
.field-pair { display: grid; grid-template-columns: 1fr 1fr; align-items: start; gap: 1rem }
.field-pair > * { min-width: 0 }

/* A name with a line of detail under it, and perhaps an icon before it. */
.titled { display: flex; align-items: center; gap: .75rem; padding-block: .25rem }
.titled strong { font-weight: 600 }
.titled small { display: block; color: var(--muted-foreground); font-weight: 400; white-space: normal }

/* Each kind of route has one color, in the lists and on the map. */
.river { --terrain: light-dark(#1673a6, #6cbcea) }
.pass { --terrain: light-dark(#7a55b3, #b9a0ea) }
.trail { --terrain: light-dark(#4d7a34, #9ac67e) }
.terrain {
  display: grid; place-items: center; flex: none; width: 2rem; height: 2rem; border-radius: 50%;
  color: var(--terrain); background: color-mix(in srgb, var(--terrain) 14%, transparent);
}

/* Text that someone typed, which may have line breaks or very long words. */
.typed { white-space: pre-line; overflow-wrap: anywhere }

/* ## Counts and loads */

.entry { --gap: .75rem }
.entry > .row:empty { display: none }
.entry > :not(.forecast), .forecast p { margin-block: 0 }
.entry h2 a { color: inherit; text-decoration: none }
.figures { display: flex; flex-wrap: wrap; gap: .5rem 2rem }
.figures dt { font-size: .8125rem; color: var(--muted-foreground) }
.figures dd { margin: 0; font-size: 1.25rem; font-weight: 600; font-variant-numeric: tabular-nums }

.queue { display: grid; grid-template-columns: repeat(auto-fill, minmax(min(26rem, 100%), 1fr)); gap: 1rem }
.forecast { display: grid; gap: .25rem; margin-top: auto; padding: .75rem 1rem; border-radius: var(--radius); background: var(--selected) }
.holdings, .route-days { margin: 0; padding: 0; list-style: none }
.holdings li, .route-days li { margin: 0 }
.route-days { font-size: .875rem }
.route-days:empty { display: none }
.forecast.amber { background: var(--warning-soft) }

/* ## The outlook */

/* Dusk behind Cerro Torre and Fitz Roy. */
.skyline {
  border-radius: 1rem; color: #fff; print-color-adjust: exact;
  background: url(./skyline.svg) center bottom / cover no-repeat, linear-gradient(170deg, #0c2a40, #15536f);
}

.days-without { display: grid; grid-template-columns: 3.75rem 1fr minmax(4.25rem, auto); align-items: center; gap: .75rem }
.days-without b { font-size: 1rem }
@media (width < 48rem) {
  .days-without { display: flex; gap: .5rem }
  .days-without .bar { display: none }
}

.cautions { display: flex; flex-wrap: wrap; gap: .5rem 2rem; padding: 0; list-style: none; color: var(--muted-foreground) }
.cautions:empty { display: none }
.cautions li { display: flex; gap: .5rem; margin: 0 }
.cautions svg { flex: none; margin-top: .15em; color: var(--warning-mark) }

.what-if { display: grid; gap: 1rem 2rem }
.what-if .forecast { margin-top: 0 }
.what-if .answer { font-size: 2.25rem; font-weight: 700; line-height: 1.25 }
@media (min-width: 56rem) { .what-if { grid-template-columns: 18rem 1fr } }

/* ## Placing a camp */

dialog.roomy { width: 38rem }
.spot-picker { display: grid; gap: .5rem; --map-height: 10rem }
.spot-picker .ground { cursor: crosshair }
