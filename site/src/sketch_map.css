.margin {
  padding: 2rem 3.5rem 4.5rem; overflow: hidden; border: 1px solid var(--border); border-radius: 1rem;
  background: var(--muted) url(../contours.svg) center / cover;
}
.ground {
  position: relative; height: var(--map-height, 22rem);

  /* This keeps a name readable where a route passes behind it. */
  --halo: 2px 0 2px var(--muted), -2px 0 2px var(--muted), 0 2px 2px var(--muted), 0 -2px 2px var(--muted);
}

.pin {
  position: absolute; translate: -50% -50%; pointer-events: none;
  display: grid; place-items: center; width: 2.25rem; height: 2.25rem;
  border-radius: .625rem; color: var(--background); background: var(--foreground);
}
.pin.main { color: #fff; background: #c9560f }
.pin.faded { color: var(--muted-foreground); background: var(--muted); border: 2px dashed var(--input) }

.caption {
  position: absolute; top: calc(100% + .2rem); left: 50%; translate: -50% 0;
  display: grid; width: max-content; max-width: 7rem;
  font-size: .8125rem; line-height: 1.25; text-align: center; overflow-wrap: anywhere;
  color: var(--foreground); text-shadow: var(--halo);
}
.faded .caption { color: var(--muted-foreground) }

@media (width < 48rem) {
  .margin { padding: 1.5rem 2.25rem 3.5rem }
  .pin { width: 1.75rem; height: 1.75rem }
  .caption { max-width: 4.5rem; font-size: .75rem }
}
