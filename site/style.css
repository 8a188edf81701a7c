@import "stet/look";

@palette { color: #7a2331; gray: warm }

:root {
  --radius: 6px;
  --font-heading: "Iowan Old Style", Charter, "Palatino Linotype", Georgia, serif;
  --oxblood: #2a1519;
  --brass: #d9b870;
}

/* The frame */
.shell > header, .shell > header nav { background: var(--oxblood) }
.shell > header nav a[aria-current] { color: #fff; background: rgb(255 255 255 / .1) }
.shell > header nav a[aria-current] svg { color: var(--brass) }
.brand { font-family: var(--font-heading); white-space: nowrap }
.brand svg { color: var(--brass) }
.shell > header nav a { position: relative }
.count {
  position: absolute;
  top: .45rem;
  inset-inline-end: .6rem;
  padding: 0 .45em;
  border-radius: 1em;
  background: var(--brass);
  color: var(--oxblood);
  font-size: .75rem;
  font-weight: 700;
}
.whoami { flex-wrap: nowrap; justify-content: space-between }
.whoami a {
  display: flex;
  align-items: center;
  gap: .5rem;
  min-width: 0;
  color: inherit;
  text-decoration: none;
}

/* Shared by several screens */
h2 { font-family: var(--font-heading); font-size: 1.25rem }
.case-name { font-family: var(--font-heading); font-size: 1.08em; font-weight: 600 }
.eyebrow {
  font-size: .75rem;
  font-weight: 600;
  letter-spacing: .07em;
  text-transform: uppercase;
  color: var(--muted-foreground);
}
.standing { display: flex; gap: .5rem; align-items: center; color: var(--muted-foreground) }
.standing svg { flex: none }
.spread { display: flex; gap: .75rem; align-items: center; justify-content: space-between }
.spread :is(p, h2) { margin: 0 }
.nowrap { white-space: nowrap }
.two-lines { display: grid }
.two-lines small { color: var(--muted-foreground) }
.field { display: grid; gap: .3rem; align-content: start }
.field input { width: 100% }
.pair { display: grid; gap: 1rem; grid-template-columns: repeat(auto-fit, minmax(11rem, 1fr)) }
.filing-cell { display: grid }
.filing-title { font-weight: 600 }
.filing-title.withheld { font-weight: 400; font-style: italic; color: var(--muted-foreground) }
/* This lifts it above the link that covers its table row. */
.responds-to { position: relative; z-index: 1 }
.back { display: inline-flex; gap: .4rem; align-items: center; text-decoration: none }
@media print { .case-bar { display: none } }
.with-aside { display: grid; gap: 1.5rem; align-items: start }
@media (min-width: 68rem) { .with-aside { grid-template-columns: minmax(0, 1fr) 21rem } }
.task { flex-wrap: wrap }
.task > div:first-child { flex: 1 1 22rem; display: grid; gap: .2rem }
.task > .row { flex: none }
.list small { white-space: normal }
.short-form { max-width: 30rem }

/* Signing in */
.welcome {
  display: grid;
  min-height: 100dvh;
  grid-template-columns: repeat(auto-fit, minmax(min(24rem, 100%), 1fr));
}
.welcome > div {
  display: grid;
  gap: 1rem;
  align-content: center;
  padding: clamp(1.5rem, 6vw, 5rem);
}
.welcome > .dark { background: var(--oxblood) }
.welcome > .dark svg { width: 3.5rem; height: 3.5rem; color: var(--brass); stroke-width: 1.25 }
.welcome > .dark h1 { margin: 0; font-size: clamp(2rem, 4vw, 3.25rem) }
.welcome > .dark p {
  margin: 0;
  max-width: 27rem;
  font-size: 1.1rem;
  line-height: 1.6;
  color: #e3d5d2;
}
.sign-in { width: 100%; max-width: 24rem; margin-inline: auto }
.signed-out { visibility: hidden }
.sign-in-again { width: 26rem; border: 0; background: none; box-shadow: none }
.sign-in-again[open] { display: grid; gap: 1rem }
.sign-in-again > .row { order: -1 }
.sign-in-again::backdrop { background: var(--background) }
fieldset[name=code] { display: contents }
