@import "stet/look";

@palette { color: #4f46b8; gray: warm }

:root {
  --radius: 9px;
  --font-size: 16px;
  --coral: #ee6c4d;
  --dusk: linear-gradient(140deg, #37308f, #5b3fb0 60%, #8f3f9a);
}

.own-name { max-width: 10rem; overflow: hidden; text-overflow: ellipsis; white-space: nowrap }

/* A question may quote a long email address or title. */
dialog :is(h2, p) { overflow-wrap: anywhere }

/* Lists of classes */
.day { display: grid; gap: .6rem }
.day h2 { margin: 0; font-size: 1rem }
.cards { display: grid; gap: .6rem; margin: 0; padding: 0; list-style: none }

/* A row of a register. On a phone a badge or a button goes under the address, which it would
   otherwise squeeze. */
.entry { display: flex; flex-wrap: wrap; gap: .25rem .75rem; align-items: center; justify-content: space-between }
.entry > div { flex: auto }

/* Signing in */
.sign-in { width: 100%; max-width: 24rem; margin-inline: auto }
.signed-out { visibility: hidden }
.sign-in-again { width: 26rem; border: 0; background: none; box-shadow: none }
.sign-in-again[open] { display: grid; gap: 1rem }
.sign-in-again > .row { order: -1 }
.sign-in-again::backdrop { background: var(--background) }
fieldset[name=code] { display: contents }
