@import "stet/look";

@palette { color: #2f4fb5; gray: cool }

/* Each kind of setting has one color, wherever it appears. */
.kind-browser { --kind: light-dark(#1d55c0, #8fb4ff) }
.kind-device { --kind: light-dark(#7a36b8, #d0a6f7) }
.kind-language { --kind: light-dark(#0a6c70, #6fd3d0) }
.kind-heading { display: flex; align-items: center; gap: .5rem }
.kind-heading svg { color: var(--kind) }
.chips { display: inline-flex; flex-wrap: wrap; align-items: center; gap: .25rem }
.setting {
  display: inline-flex; align-items: center; gap: .3em; padding: .15em .5em;
  border-radius: .4em; font-size: .875em; font-weight: 500; overflow-wrap: anywhere;
  color: var(--kind); background: color-mix(in oklab, var(--kind) 11%, transparent);
}
.setting svg { flex: none; width: 1em; height: 1em }

.with-aside { display: grid; grid-template-columns: minmax(0, 1fr); gap: 1.5rem; align-items: start }
@media (min-width: 60rem) { .with-aside { grid-template-columns: minmax(0, 1fr) 23rem } }
.short-form { max-width: 28rem }
.long-form { max-width: 44rem }

h1 { overflow-wrap: anywhere }
.fault-number { color: var(--muted-foreground); font-weight: 400; font-variant-numeric: tabular-nums }
.steps { white-space: pre-wrap; overflow-wrap: anywhere }

/* Signing in */
.entrance {
  display: grid; grid-template-columns: repeat(auto-fit, minmax(min(20rem, 100%), 1fr));
  align-content: center; align-items: center; gap: 2rem 4rem;
  max-width: 56rem; min-height: 100dvh; margin-inline: auto; padding: 1.5rem;
}
.pitch > svg { width: 3rem; height: 3rem; color: var(--primary-text) }
.pitch-title { font-size: 2.5rem; font-weight: 700; line-height: 1.1; letter-spacing: -.02em }
.sign-in { width: 100%; max-width: 24rem; margin-inline: auto }
.signed-out { visibility: hidden }
.sign-in-again { width: 26rem; border: 0; background: none; box-shadow: none }
.sign-in-again[open] { display: grid; gap: 1rem }
.sign-in-again > .row { order: -1 }
.sign-in-again::backdrop { background: var(--background) }
fieldset[name=code] { display: contents }
