.headline {
  display: grid; grid-template-columns: repeat(auto-fit, minmax(min(20rem, 100%), 1fr));
  align-items: center; gap: 1.5rem 4rem; padding: clamp(1.25rem, 3vw, 2.25rem);
}
h1 { font-size: 1.5rem; font-weight: 500 }
h1 strong { margin-inline-end: .08em; font-size: clamp(4rem, 9vw, 5.5rem); font-weight: 700; line-height: 1; letter-spacing: -.04em }
p { margin-top: .5rem; font-size: 1rem }
p, small { color: #cfe3ee }

.gauges { display: grid; gap: 1rem }
.gauges :global(button), .gauges :global(.button) { background: #ffffff24; color: inherit }
.gauge { display: grid; gap: .4rem; font-weight: 600 }
.gauge small { font-weight: 400 }

.bar { height: .5rem; border-radius: 1rem; overflow: hidden; background: color-mix(in srgb, currentColor 14%, transparent) }
.bar > div { height: 100%; border-radius: inherit; background: light-dark(#2b86ad, #8fd3f0); transition: width .3s }
.bar.short > div { background: light-dark(#dd6b20, #ffb066) }
