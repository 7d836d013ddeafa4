@import "stet/look";

@palette { color: #5145cd }

/* Gold always stands for the reader's own votes. */
:root {
  --radius: 0.625rem;
  --tint: color-mix(in srgb, var(--primary) 10%, var(--card));
  --gold: #f5b731;
  --gold-edge: #c98a0b;
  --gold-tint: color-mix(in srgb, var(--gold) 16%, var(--card));
}

body { background: color-mix(in srgb, var(--primary) 3%, var(--background)) }
main { overflow-wrap: break-word }
main.flow:where(:not(.narrow)) { max-width: 72rem }
main.flow.medium { max-width: 56rem }
.spare-votes {
  padding: 0.2rem 0.75rem;
  border: 1px solid var(--gold);
  border-radius: 2rem;
  background: var(--gold-tint);
  color: var(--foreground);
  font-weight: 600;
  text-decoration: none;
  white-space: nowrap;
}
.unread-count {
  min-width: 1.125rem;
  padding: 0 0.3rem;
  border-radius: 2rem;
  background: var(--primary);
  color: var(--primary-foreground);
  font-size: 0.7rem;
  font-weight: 600;
  line-height: 1.125rem;
  text-align: center;
}
/* A phone's bar has no room for a third line. */
a:has(> .on-bell) { position: relative }
.on-bell { position: absolute; top: 0.125rem; inset-inline-start: 50%; white-space: nowrap }
.account-menu .name { max-width: 10rem; overflow: hidden; text-overflow: ellipsis }

.with-sidebar { display: grid; grid-template-columns: minmax(0, 1fr); align-items: start; gap: 1.5rem }
@media (min-width: 58rem) {
  .with-sidebar { grid-template-columns: minmax(0, 1fr) 18rem }
  .when-stacked { display: none }
}
@media not (min-width: 58rem) {
  .when-beside { display: none }
}
aside h2 { font-size: 0.95rem }
:is(.stack, form) > p, .panel p { margin-block: 0 }

/* A heading, and what it heads. */
.group { gap: 0.75rem; padding-top: 1rem }

/* A list whose rows share one card. */
.panel {
  margin: 0;
  padding: 0;
  border: 1px solid var(--border);
  border-radius: calc(var(--radius) * 1.4);
  background: var(--card);
  list-style: none;
}
.panel > li { margin: 0 }
.panel > li + li { border-top: 1px solid var(--border) }

/* A panel's row that begins with a few lines of text, and ends with figures or buttons. */
.line { display: flex; flex-wrap: wrap; align-items: center; justify-content: end; gap: 0.5rem 1rem; padding: 0.75rem 1rem }
.line > div:first-of-type { display: grid; flex: 1 1 12rem; gap: 0.125rem; overflow-wrap: anywhere }
.line small { color: var(--muted-foreground) }

/* Text that someone typed keeps its line breaks. */
.written { white-space: pre-wrap; overflow-wrap: anywhere }

a.title { min-width: 0; color: var(--foreground); font-size: 1rem; font-weight: 600; text-decoration: none }
a.title:hover { color: var(--primary-text); text-decoration: underline }

.sign-in { width: 100%; max-width: 24rem; margin-inline: auto }
.signed-out { visibility: hidden }
.sign-in-again { width: 26rem; border: 0; background: none; box-shadow: none }
.sign-in-again[open] { display: grid; gap: 1rem }
.sign-in-again > .row { order: -1 }
.sign-in-again::backdrop { background: var(--background) }
fieldset[name=code] { display: contents }
