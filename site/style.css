@import "stet/look";

@palette { color: #3d4fb5; gray: warm }

:root { --font-heading: "Iowan Old Style", Charter, "Bitstream Charter", Georgia, serif }
h2 { font-size: 1.15rem }
:is(.course-card, .lesson, .skill-group, .edition-notice, .edition-map, .form-dialog) :is(h3, p) { margin: 0 }

/* The frame and its forms */
.account-link { display: flex; align-items: center; gap: .5rem; color: inherit; text-decoration: none }
.toolbar { display: flex; flex-wrap: wrap; align-items: center; gap: .5rem }
.toolbar hgroup { flex: 1 1 18rem }
.with-aside { display: grid; gap: 2rem; align-items: start }
main > .with-aside { margin-top: 2rem }
@media (min-width: 56rem) { .with-aside { grid-template-columns: minmax(0, 1fr) 18rem } }
.form-dialog { width: 36rem }
.short-form { max-width: 30rem }
.notices [data-kind] { max-height: 60dvh; overflow-y: auto; align-items: safe center; overflow-wrap: anywhere }  /* One may name 30 skills. */

/* Lists of courses */
.course-cards { display: grid; grid-template-columns: repeat(auto-fill, minmax(min(19rem, 100%), 1fr)); gap: 1rem; padding: 0; list-style: none }
section:has(> .course-cards) { border-top: 1px solid var(--border) }
.course-card { position: relative; display: flex; flex-direction: column; gap: .6rem; margin: 0; overflow-wrap: anywhere }
.course-card:hover { border-color: var(--primary) }
.course-card h3 { font-size: 1.2rem }
.course-card h3 a { color: inherit; text-decoration: none }
.course-card h3 a::after { content: ""; position: absolute; inset: 0 }
.course-card .summary { flex: 1 }

/* Lessons and skills */
.lesson { display: grid; flex: 1; gap: .4rem; min-width: 0; overflow-wrap: anywhere }
.lesson-heading { display: flex; flex-wrap: wrap; align-items: baseline; gap: .25rem .6rem }
.lesson-heading h3 { font-size: 1rem }
.minutes { margin-inline-start: auto; color: var(--muted-foreground); font-variant-numeric: tabular-nums; white-space: nowrap }
.skills { display: flex; flex-wrap: wrap; gap: .3rem; margin: 0; padding: 0; list-style: none }
.skill { display: inline-flex; align-items: center; gap: .25rem; margin: 0; padding: .05rem .55rem; border: 1px solid var(--border); border-radius: 1rem; background: var(--muted); font-size: .82rem }

/* Progress */
.done { --tone: light-dark(#1f7a4d, #5cc48f) }
.credited { --tone: var(--primary-text) }
.progress-figures { display: grid; gap: .3rem; min-width: 13rem }
.progress-bar { display: flex; height: .5rem; overflow: hidden; border-radius: 1rem; background: var(--border) }
.progress-bar span { background: var(--tone) }
.progress-key { display: flex; gap: 1rem; margin: 0; padding: 0; list-style: none; color: var(--muted-foreground); font-size: .82rem }
.progress-key li { margin: 0 }
.progress-key li::before { content: ""; display: inline-block; width: .6rem; height: .6rem; margin-inline-end: .35rem; border-radius: 50%; background: var(--tone, var(--border)) }

/* A learner's path */
.path { display: grid; gap: .75rem; margin: 0; padding: 0; list-style: none }
.step { position: relative; display: flex; align-items: start; gap: .75rem; margin: 0 }
.step:not(:last-child)::before { content: ""; position: absolute; inset-block: 2.75rem -1.5rem; inset-inline-start: calc(1rem - 1px); width: 2px; background: var(--tone, var(--border)) }
.step .card { padding: 1rem }
.step.next .card, .step.next .marker { border-color: var(--foreground) }
.marker { display: grid; flex: none; place-items: center; width: 2rem; height: 2rem; margin-top: .75rem; border: 2px solid var(--tone, var(--border)); border-radius: 50%; background: var(--tone, var(--card)); font-weight: 600 }
:is(.done, .credited) > .marker { color: var(--background) }
.notes { white-space: pre-line; overflow-wrap: anywhere }
.skill.missing { border-style: dashed; border-color: var(--muted-foreground); background: none }
.skill svg { width: .9em; height: .9em }
.skills-and-control { display: flex; flex-wrap: wrap; align-items: center; justify-content: space-between; gap: .5rem 1rem }
.done-box { flex: none; padding: .3rem .7rem; border: 1px solid var(--border); border-radius: var(--radius); cursor: pointer }
.credited .done-box { border-color: transparent; color: var(--muted-foreground) }
.sources { display: grid; gap: .15rem; margin-top: .2rem; padding: .5rem .75rem; border-radius: var(--radius); background: color-mix(in srgb, var(--tone, gray) 9%, transparent); font-size: .875rem }

/* The draft */
.draft-lessons > li { padding-block: .75rem }
.title-and-minutes { display: grid; grid-template-columns: 1fr 7rem; gap: .75rem }
.skills-field, .skill-group { display: grid; gap: .35rem }
#skill { width: 100% }
.skill-changes ol { margin: 0; padding-inline-start: 2.5em; font-size: .875rem; overflow-wrap: anywhere }
.added .skill { border-color: transparent; background: light-dark(#fbecc8, #4a3a12) }
.dropped .skill { background: none; color: var(--muted-foreground); text-decoration: line-through }

/* An author's view of her learners */
.studio { --gap: 1.25rem }
.table-tools { display: flex; flex-wrap: wrap; align-items: center; justify-content: space-between; gap: .75rem }
.learner { display: inline-flex; align-items: center; gap: .6rem; color: var(--primary-text); font-weight: 500 }
.learner:hover .name { text-decoration: underline }
th button small { display: none }  /* A sort's rank would read like a count. */
td .progress-figures { padding-block: .4rem }
.edition { --control-height: 2.5rem }
.edition + .edition { padding-top: 1.25rem; border-top: 1px solid var(--border) }
.finish-warning { display: grid; gap: .5rem; overflow-wrap: anywhere }
.comparison { width: 66rem }

/* Signing in */
.welcome { display: grid; grid-template-columns: repeat(auto-fit, minmax(min(20rem, 100%), 1fr)); gap: 2rem 4rem; place-content: center; align-items: center; max-width: 62rem; min-height: 100dvh; margin-inline: auto; padding: 1.5rem }
.welcome h1 { font-size: clamp(1.8rem, 4vw, 2.6rem); line-height: 1.15 }
.wordmark { display: flex; align-items: center; gap: .5rem; color: var(--primary-text); font-size: 1.2rem; font-weight: 600 }
.sign-in { width: 100%; max-width: 24rem; margin-inline: auto }
.signed-out { visibility: hidden }
.sign-in-again { width: 26rem; border: 0; background: none; box-shadow: none }
.sign-in-again[open] { display: grid; gap: 1rem }
.sign-in-again > .row { order: -1 }
.sign-in-again::backdrop { background: var(--background) }
fieldset[name=code] { display: contents }
