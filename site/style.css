@import "stet/look";

@palette { color: #2f4fb5; gray: cool }

/* Each kind of setting has one color, wherever it appears. */
.kind-browser { --kind: light-dark(#1d55c0, #8fb4ff) }
.kind-device { --kind: light-dark(#7a36b8, #d0a6f7) }
.kind-language { --kind: light-dark(#0a6c70, #6fd3d0) }
.everywhere { --kind: var(--foreground) }
.kind-heading { display: flex; align-items: center; gap: .5rem }
.kind-heading svg { color: var(--kind) }
.chips { display: inline-flex; flex-wrap: wrap; align-items: center; gap: .25rem }
.setting {
  display: inline-flex; align-items: center; gap: .3em; padding: .15em .5em;
  border-radius: .4em; font-size: .875em; font-weight: 500; overflow-wrap: anywhere;
  color: var(--kind); background: color-mix(in oklab, var(--kind) 11%, transparent);
}
.setting.group, .map .group span { border: 1px dashed var(--kind); border-radius: 1em; background: none }
.setting.group { min-height: 1.5rem; cursor: pointer }
.group-settings { overflow-y: auto; font-size: .875rem; color: var(--foreground) }
.group-settings p { margin-bottom: .5rem }
.group-settings .setting { font-size: inherit }
del .setting.group { margin-block: 1px; vertical-align: middle; text-decoration: inherit }
.setting svg { flex: none; width: 1em; height: 1em }

.offer { flex-wrap: wrap; align-items: center; justify-content: space-between }
.people > li { align-items: center; column-gap: .75rem }
.closed-notice, .closings { overflow-wrap: anywhere }
.groups li > div > *, .reason { white-space: normal; overflow-wrap: anywhere }
.groups:empty { display: none }
.groups + button { align-self: start }
.group-dialog { width: 30rem }
.group-dialog label[for] { margin-bottom: .375rem }
.retired .setting-name { color: var(--muted-foreground); text-decoration: line-through }

/* The look spaces these as prose, but here a grid's gap does that. */
:is(.suggestion, .trials, .log, .closings, .reply-dialog) :is(p, h2), .suggestion > div, .gauge > div { margin-block: 0 }
.verdict h2 + p { margin-top: .25rem }

.with-aside { display: grid; grid-template-columns: minmax(0, 1fr); gap: 1.5rem; align-items: start }
@media (min-width: 60rem) { .with-aside { grid-template-columns: minmax(0, 1fr) 23rem } }
.short-form { max-width: 28rem }
.long-form { max-width: 44rem }
.long-form textarea { min-height: 9rem }

h1 { overflow-wrap: anywhere }
.fault-number { color: var(--muted-foreground); font-weight: 400; font-variant-numeric: tabular-nums }
.steps { white-space: pre-wrap; overflow-wrap: anywhere }

.inset { padding: .75rem 1rem; border-radius: var(--radius); background: var(--muted) }

/* Screenshots */
.screenshots { display: flex; flex-wrap: wrap; gap: .5rem; padding: 0; list-style: none }
.screenshots:not(:has(li)) { display: none }
.screenshots img { display: block; width: 9.5rem; height: 6rem; object-fit: cover; object-position: top; border: 1px solid var(--border); border-radius: var(--radius) }
.viewer[open] { display: grid; grid-template-rows: minmax(0, 1fr) auto; gap: 1rem; width: 72rem; height: 90dvh }

/* Answers */
.seen { --answer: light-dark(#b4341c, #ff9d85) }
.unseen { --answer: light-dark(#1d7040, #7fd6a0) }
.said { display: inline-flex; align-items: center; gap: .25rem; color: var(--answer); font-weight: 500 }
.answer { color: var(--answer); background: color-mix(in oklab, var(--answer) 10%, transparent); border: 1px solid }
.answer:hover { background: color-mix(in oklab, var(--answer) 18%, transparent) }
.reply-dialog { width: 36rem }
.brief { margin-bottom: 1.25rem }

/* Suggestions and asks */
.suggestion { display: flex; flex-wrap: wrap; align-items: center; gap: 1rem 1.5rem }
.to-try { display: grid; flex: 1 1 18rem; gap: .25rem; min-width: 0; overflow-wrap: anywhere }
:is(.suggestion, .ask) .to-try .row { margin-top: .375rem }
.suggestion h2 { text-wrap: wrap }
:is(.posted, .ask) a { font-weight: 500; overflow-wrap: anywhere }
:is(.suggestion, .posted, .ask) a { color: inherit; text-decoration: none }
:is(.suggestion, .posted, .ask) a:hover { text-decoration: underline }
.suggestion .split-bar { flex: 0 1 12rem }
.trials { padding: 0; list-style: none }
.trials:empty { display: none }
.trials > li { display: grid; gap: .5rem; padding-block: .75rem; border-top: 1px solid var(--border) }
.trials > li:last-child { padding-bottom: 0 }
.asks { border-top: 4px solid var(--primary) }
.trials > .ask { display: flex; flex-wrap: wrap; align-items: center; gap: .75rem 1.5rem }
.trial-action { display: flex; align-items: center; justify-content: space-between; gap: 1rem }
.trial-action .split-bar { flex: 1 }
.trial-action .link { font-size: .875rem }
.owners { font-weight: 500; overflow-wrap: anywhere }
.owner small { overflow-wrap: anywhere; text-align: end }
.split-parts { display: flex; gap: 3px; height: .375rem; margin-bottom: .25rem; opacity: .7 }
.split-parts > span { min-width: 3px; border-radius: .25rem; background: var(--answer) }
.split-words { display: flex; justify-content: space-between; gap: .75rem; font-size: .8125rem }

/* In one column, the steps and the way to reply come before the history. */
@media (max-width: 59.99rem) {
  .fault > .stack { display: contents }
  .fault .history { order: 1 }
}

/* A fault's explanations */
.verdict { border-top: 4px solid var(--primary) }
.verdict.solved { border-top-color: var(--success) }
.verdict.stuck { border-top-color: var(--warning) }
.verdict h2 { font-size: 1.375rem }
.verdict > .link { align-self: start }
.explanations { display: flex; flex-wrap: wrap; gap: .5rem; padding: 0; list-style: none }
.explanations li { padding: .45rem .5rem; border: 1px solid var(--border); border-radius: var(--radius); font-size: 1.05rem }
.solved .explanations li { font-size: 1.5rem }

/* A fault's replies */
.log { padding: 0; list-style: none }
.reply { display: flex; gap: .75rem; padding-block: .875rem; border-top: 1px solid var(--border) }
.reply-body { display: grid; flex: 1; gap: .25rem; min-width: 0 }
.reply-line { display: flex; flex-wrap: wrap; align-items: center; gap: .25rem .5rem }
.log-start { display: flex; align-items: center; justify-content: space-between; gap: .75rem; padding-bottom: .875rem }
.ruled-out, .reply-footer { font-size: .875rem; color: var(--muted-foreground) }
.ruled-out del { text-decoration-color: color-mix(in oklab, currentColor 35%, transparent) }
.suspect { font-size: .875rem; font-weight: 500; color: var(--warning) }
.gauge { flex: none; width: clamp(3.5rem, 14vw, 10rem); font-size: .875rem; color: var(--muted-foreground) }
.gauge strong { font-size: 1.125rem; color: var(--foreground) }
.bar { position: relative; height: .5rem; border-radius: .25rem; background: var(--muted); overflow: hidden }
.bar > span { position: absolute; inset-block: 0; inset-inline-start: 0; background: var(--primary); transition: width .4s }
.bar > .bar-before { opacity: .25 }

/* The map of explanations */
.map-scroller { position: relative; overflow-x: auto }
.map { width: 100%; border-collapse: separate; border-spacing: 3px; font-size: clamp(.6875rem, 2vw, .8125rem) }
.map :is(tr, th, td) { height: auto; padding: 0; border: 0; background: none }
.map th { color: var(--kind, var(--muted-foreground)); font-size: inherit; font-weight: 500; white-space: nowrap }
.map th[scope=row] { width: 1%; padding-inline-end: .5rem; text-align: end }
.map th[scope=col] { padding-bottom: .375rem; text-align: center; vertical-align: bottom }
.map th[scope=col] span { writing-mode: vertical-rl; rotate: 180deg }
.map .group span { display: inline-block; padding-inline: .4em }
.map td.square {
  min-width: 1.125rem; height: 1.625rem; border-radius: 4px; text-align: center; vertical-align: middle;
  color: var(--muted-foreground); background: var(--muted); transition: background .6s;
}
.map td.fits { background: var(--primary) }

/* Signing in */
.entrance {
  display: grid; grid-template-columns: repeat(auto-fit, minmax(min(20rem, 100%), 1fr));
  align-content: center; align-items: center; gap: 2rem 4rem;
  max-width: 56rem; min-height: 100dvh; margin-inline: auto; padding: 1.5rem;
}
.pitch > svg { width: 3rem; height: 3rem; color: var(--primary-text) }
.pitch-title { font-size: 2.5rem; font-weight: 700; line-height: 1.1; letter-spacing: -.02em }
.sign-in { width: 100%; max-width: 24rem; margin-inline: auto }
.signed-out { visibility: hidden }
.sign-in-again { width: 26rem; border: 0; background: none; box-shadow: none }
.sign-in-again[open] { display: grid; gap: 1rem }
.sign-in-again > .row { order: -1 }
.sign-in-again::backdrop { background: var(--background) }
