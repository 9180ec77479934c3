@import "stet/look";

/* Ink blue, as for a signature. Green and red are saved for promises that are kept and missed. */
@palette { color: #3446a8; gray: warm }

:root { --radius: 10px }

h1, .brand { font-family: "Iowan Old Style", Charter, Georgia, "Liberation Serif", serif }
h1 { font-size: 2rem; line-height: 1.15 }
.brand { font-size: 1.25rem }
.columns { align-items: start }
.account-link { color: inherit; text-decoration: none; --gap: .5rem }
.settings { max-width: 34rem }

.lobby { padding-top: 10vh }
.pitch { display: grid; justify-items: center; gap: .5rem; text-align: center }
.pitch svg { width: 3rem; height: 3rem; color: var(--primary-text) }
.sign-in { width: 100%; max-width: 24rem; margin-inline: auto }
.signed-out { visibility: hidden }
.sign-in-again { width: 26rem; border: 0; background: none; box-shadow: none }
.sign-in-again[open] { display: grid; gap: 1rem }
.sign-in-again > .row { order: -1 }
.sign-in-again::backdrop { background: var(--background) }
fieldset[name=code] { display: contents }
