@import "stet/look";

@palette { color: #3d4fb5; gray: warm }

:root { --font-heading: "Iowan Old Style", Charter, "Bitstream Charter", Georgia, serif }

/* The frame and its forms */
.account-link { display: flex; align-items: center; gap: .5rem; color: inherit; text-decoration: none }
.toolbar { display: flex; flex-wrap: wrap; align-items: center; gap: .5rem }
.toolbar hgroup { flex: 1 1 18rem }
.form-dialog { width: 36rem }
.short-form { max-width: 30rem }

/* Lists of courses */
.course-cards { display: grid; grid-template-columns: repeat(auto-fill, minmax(min(19rem, 100%), 1fr)); gap: 1rem; padding: 0; list-style: none }
.course-card { position: relative; display: flex; flex-direction: column; gap: .6rem; margin: 0; overflow-wrap: anywhere }
.course-card:hover { border-color: var(--primary) }
.course-card h3 { font-size: 1.2rem }
.course-card h3 a { color: inherit; text-decoration: none }
.course-card h3 a::after { content: ""; position: absolute; inset: 0 }
.course-card .summary { flex: 1 }

/* Lessons and skills */
.lesson { display: grid; flex: 1; gap: .4rem; min-width: 0; overflow-wrap: anywhere }
.lesson-heading { display: flex; flex-wrap: wrap; align-items: baseline; gap: .25rem .6rem }
.lesson-heading h3 { font-size: 1.08rem }
.minutes { margin-inline-start: auto; color: var(--muted-foreground); font-variant-numeric: tabular-nums; white-space: nowrap }
.skills { display: flex; flex-wrap: wrap; gap: .3rem; margin: 0; padding: 0; list-style: none }
.skill { display: inline-flex; align-items: center; gap: .25rem; margin: 0; padding: .05rem .55rem; border: 1px solid var(--border); border-radius: 1rem; background: var(--muted); font-size: .82rem }

/* The draft */
.draft-lessons > li { padding-block: .75rem }
.title-and-minutes { display: grid; grid-template-columns: 1fr 7rem; gap: .75rem }
.skills-field { display: grid; gap: .35rem }

/* Signing in */
.welcome { display: grid; grid-template-columns: repeat(auto-fit, minmax(min(20rem, 100%), 1fr)); gap: 2rem 4rem; place-content: center; align-items: center; max-width: 62rem; min-height: 100dvh; margin-inline: auto; padding: 1.5rem }
.welcome h1 { font-size: clamp(1.8rem, 4vw, 2.6rem); line-height: 1.15 }
.wordmark { display: flex; align-items: center; gap: .5rem; color: var(--primary-text); font-size: 1.2rem; font-weight: 600 }
.sign-in { width: 100%; max-width: 24rem; margin-inline: auto }
.signed-out { visibility: hidden }
.sign-in-again { width: 26rem; border: 0; background: none; box-shadow: none }
.sign-in-again[open] { display: grid; gap: 1rem }
.sign-in-again > .row { order: -1 }
.sign-in-again::backdrop { background: var(--background) }
fieldset[name=code] { display: contents }
