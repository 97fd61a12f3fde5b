/* These are the styles that screens share. A view's own are beside its file, in site/src. */
@import "stet/look";

@palette { color: #2b4f94; gray: warm }

:root { --font-heading: Charter, "Iowan Old Style", Georgia, "Liberation Serif", serif; --font-size: 15px }

/* A catch is amber wherever it's drawn, and a mistake that slipped through is red. */
:root { --catch: #f2b13d; --on-catch: #3d2800 }

h1 { font-size: 2rem }
h2 { font: 700 1.4rem / 1.25 var(--font-heading) }
h1, h2, h3, p, li, dialog, .words, .line-text, .row-link { overflow-wrap: anywhere }
.field { display: grid; gap: .35rem }
.field input { width: 100% }
dialog:has(form):not(.sign-in-again) { width: 32rem }
[role=listbox] { max-height: 15rem; overflow-y: auto }
.stats { grid-template-columns: repeat(auto-fit, minmax(8rem, 1fr)) }

/* The frame */
.nav-title { margin: 1rem .6rem .35rem; font: 600 1.05rem / 1.25 var(--font-heading) }
nav .badge { background: var(--primary); color: var(--primary-foreground) }
.account-links { flex-wrap: nowrap; justify-content: space-between; min-width: 0 }
.account-links > a { display: flex; align-items: center; gap: .5rem; min-width: 0; color: inherit; text-decoration: none }
.account-links > a > span:last-child { max-width: 8rem; overflow: hidden; text-overflow: ellipsis; white-space: nowrap }
main:has(> form.card) { max-width: 46rem }
.message-page { justify-items: center; align-items: center; max-width: 34rem; margin: 14vh auto; padding: 1rem; text-align: center }
.message-page > svg { width: 2.5rem; height: 2.5rem; color: var(--primary-text) }

/* Cards that are links */
.tiles { display: grid; grid-template-columns: repeat(auto-fill, minmax(min(19rem, 100%), 1fr)); gap: 1rem }
.tile { color: inherit; text-decoration: none }
.tile:hover { border-color: var(--ring) }

/* A line, or anything else that has a title and small print */
.words { display: grid; flex: 1; justify-items: start; gap: .1rem; min-width: 0 }
.words small { white-space: normal }
.line-text { color: inherit; font-weight: 500; text-decoration: none }
a.line-text:hover { text-decoration: underline }

/* Signing in */
.sign-in { width: 100%; max-width: 24rem; margin-inline: auto }
.sign-in button { width: 100% }
.signed-out { visibility: hidden }
.sign-in-again { width: 26rem; border: 0; background: none; box-shadow: none }
.sign-in-again[open] { display: grid; gap: 1rem }
.sign-in-again > .row { order: -1 }
.sign-in-again::backdrop { background: var(--background) }
fieldset[name=code] { display: contents }
