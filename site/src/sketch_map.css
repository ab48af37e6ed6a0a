.margin {
  padding: 2rem 3.5rem 4.5rem; overflow: hidden; border: 1px solid var(--border); border-radius: 1rem;
  background: var(--muted) url(../contours.svg) center / cover;
}
.ground {
  position: relative; height: var(--map-height, 22rem); print-color-adjust: exact;

  /* Each label has a patch of plain ground, so that no route shows through it. This is its rim. */
  --rim: -2px 0 var(--muted), 2px 0 var(--muted);
}

.pin {
  position: absolute; translate: -50% -50%; pointer-events: none;
  display: grid; place-items: center; width: 2.25rem; height: 2.25rem;
  border-radius: .625rem; color: var(--background); background: var(--foreground);
}
.pin.main { color: #fff; background: #c9560f }
.pin.faded { color: var(--muted-foreground); background: var(--muted); border: 2px dashed var(--input) }

.caption {
  position: absolute; top: calc(100% + .2rem); left: 50%; translate: -50% 0;
  display: grid; justify-items: center; width: max-content; max-width: 7rem;
  font-size: .8125rem; line-height: 1.25; text-align: center; overflow-wrap: anywhere;
  color: var(--foreground);
}
.caption b { border-radius: .25rem; background: var(--muted); box-shadow: var(--rim) }
.faded .caption { color: var(--muted-foreground) }

@media (width < 48rem) {
  .margin { padding: 1.5rem 2.25rem 3.5rem }
  .pin { width: 1.75rem; height: 1.75rem }
  .caption { max-width: 4.5rem; font-size: .75rem }
}
