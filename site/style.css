@import "stet/look";

@palette { color: #3d4fb5; gray: warm }

:root { --font-heading: "Iowan Old Style", Charter, "Bitstream Charter", Georgia, serif }

/* The frame and its forms */
.account-link { display: flex; align-items: center; gap: .5rem; color: inherit; text-decoration: none }
.form-dialog { width: 36rem }
.short-form { max-width: 30rem }

/* Lists of courses */
.course-cards { display: grid; grid-template-columns: repeat(auto-fill, minmax(min(19rem, 100%), 1fr)); gap: 1rem; padding: 0; list-style: none }
.course-card { position: relative; display: flex; flex-direction: column; gap: .6rem; margin: 0; overflow-wrap: anywhere }
.course-card:hover { border-color: var(--primary) }
.course-card h3 { font-size: 1.2rem }
.course-card h3 a { color: inherit; text-decoration: none }
.course-card h3 a::after { content: ""; position: absolute; inset: 0 }
.course-card .summary { flex: 1 }

/* Signing in */
.welcome { display: grid; grid-template-columns: repeat(auto-fit, minmax(min(20rem, 100%), 1fr)); gap: 2rem 4rem; place-content: center; align-items: center; max-width: 62rem; min-height: 100dvh; margin-inline: auto; padding: 1.5rem }
.welcome h1 { font-size: clamp(1.8rem, 4vw, 2.6rem); line-height: 1.15 }
.wordmark { display: flex; align-items: center; gap: .5rem; color: var(--primary-text); font-size: 1.2rem; font-weight: 600 }
.sign-in { width: 100%; max-width: 24rem; margin-inline: auto }
.signed-out { visibility: hidden }
.sign-in-again { width: 26rem; border: 0; background: none; box-shadow: none }
.sign-in-again[open] { display: grid; gap: 1rem }
.sign-in-again > .row { order: -1 }
.sign-in-again::backdrop { background: var(--background) }
fieldset[name=code] { display: contents }
