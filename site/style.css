@import "stet/look";

@palette { color: #f2b134; gray: warm }

:root {
  --night: #241c2e;
  --dusk: #372c44;
  --paper: #fff6e0;
  --ink: #3b2a22;
  --hay: #ffcf4a;
  --cart: #6fd3da;
  --loss: #ff8f78;
  --dim: #c3b5cc;
  --font-heading: "Iowan Old Style", "Palatino Linotype", Palatino, Georgia, serif;
}

body { color: var(--paper); background: var(--night); }

/* The page is as wide as the largest picture that leaves room for the bars above and below it. */
.game {
  display: grid;
  grid-template:
    "header header header" auto
    "count  count  count" auto
    "stage  stage  stage" auto
    "remark remark remark" auto
    "bales  horn   supplies" auto / 1fr minmax(12rem, 19rem) 1fr;
  align-content: center;
  column-gap: 1rem;
  --widest-picture: calc((100dvh - 11.25rem - var(--standing, 0rem)) * 5 / 3);
  width: min(100% - 2rem, max(var(--widest-picture), 44rem));
  min-height: 100dvh;
  margin: 0 auto;
  padding: 0 0 0.75rem;
  color: inherit;
  background: none;
}

.game > header { grid-area: header; display: flex; align-items: center; gap: 1rem; padding: 0.5rem 0; }
h1 { margin: 0; font-size: 1.6rem; font-style: italic; color: var(--hay); white-space: nowrap; }
.warning { flex: 1; margin: 0; font-size: 0.85rem; line-height: 1.2; color: var(--loss); }
.switches { display: flex; }
.switches button:not(:hover) { background: none; }
.switches svg { width: 1.3rem; height: 1.3rem; }

.week { display: flex; gap: 0.2rem; min-width: 0; margin-left: auto; }
.week button { display: grid; flex: 0 1 auto; justify-items: center; gap: 0.1rem; width: 3.2rem; min-width: 0; padding: 0.2rem 0 0.3rem; font-size: 0.8rem; line-height: 1.3; border-radius: 8px; }
.week button:hover:enabled { background: var(--dusk); }
.week button[aria-current="true"] { background: var(--dusk); box-shadow: inset 0 0 0 1px var(--hay); }
.week button:disabled { opacity: 0.45; }
.week .long { display: flex; flex: none; align-items: center; justify-content: center; gap: 0.2rem; width: min-content; padding-inline: 0.45rem; line-height: 1.1; text-align: center; white-space: normal; }
.week .long:enabled { color: var(--hay); }
.week svg { flex: none; width: 0.75rem; height: 0.75rem; color: var(--dim); }
.stars { display: flex; }
.stars .earned { color: var(--hay); fill: currentColor; }

.stage, .horn { touch-action: none; user-select: none; -webkit-user-select: none; -webkit-touch-callout: none; }
.stage { grid-area: stage; justify-self: center; width: min(100%, var(--widest-picture)); overflow: hidden; border-radius: 14px; box-shadow: 0 10px 40px #0007; }
canvas { display: block; width: 100%; aspect-ratio: 5 / 3; }

.remark { grid-area: remark; min-height: 1.4em; margin: 0.5rem 0; font-size: 1rem; line-height: 1.4; text-align: center; color: var(--dim); }
.remark[data-tone="good"] { color: var(--cart); }
.remark[data-tone="bad"] { color: var(--loss); font-weight: bold; }

/* The horn */

.horn { grid-area: horn; }
.horn button {
  display: flex;
  align-items: center;
  justify-content: center;
  gap: 0.8rem;
  width: 100%;
  height: 100%;
  min-height: 4rem;
  color: #40260a;
  background: linear-gradient(#ffdd7a, #eda62c);
  border-radius: 2rem;
  box-shadow: 0 5px 0 #9c6414;
  transition: translate 50ms, box-shadow 50ms;
}
.horn button[aria-pressed="true"] { translate: 0 4px; background: #fff0b8; box-shadow: 0 1px 0 #9c6414, 0 0 28px #ffcf4a99; }
.horn button:disabled:not([aria-pressed="true"]) { opacity: 0.4; }
.horn svg { width: 1.9rem; height: 1.9rem; }
.horn span { display: grid; min-width: 9.5rem; text-align: left; line-height: 1.2; }
.horn strong { font: bold 1.35rem/1.15 var(--font-heading); }
.horn small { color: inherit; }

/* The tallies */

.figures { display: flex; align-items: center; gap: clamp(0.9rem, 2.2vw, 2rem); margin: 0; }
.figures div { display: flex; flex-direction: column-reverse; }
.figures dt { margin: 0; font-size: 0.8rem; color: var(--dim); white-space: nowrap; }
.figures dd { margin: 0; font: bold 1.9rem/1.1 var(--font-heading); font-variant-numeric: lining-nums tabular-nums; color: inherit; white-space: nowrap; }
.bales { grid-area: bales; }
.supplies { grid-area: supplies; justify-content: end; text-align: right; }
.delivered { color: var(--hay); }
.scattered, .daylight.low { color: var(--loss); }
.carts { color: var(--cart); }
.daylight { min-width: 4rem; }

.game:has(.standing) { --standing: 1.75rem; }
.standing { grid-area: count; display: flex; justify-content: center; gap: 0 min(2.5rem, 4vw); height: var(--standing); margin: 0; line-height: 1.3; white-space: nowrap; }
.standing div { display: flex; align-items: baseline; gap: 0.3em; }
.standing dt { margin: 0; font-size: 0.8em; color: var(--dim); }
.standing dd { margin: 0; font: bold 1.1em/1.3 var(--font-heading); font-variant-numeric: lining-nums; color: inherit; }

/* The cards */

.card-place:not([hidden]) { display: contents; }
.notice {
  grid-area: stage;
  place-self: end center;
  z-index: 1;
  display: grid;
  gap: 0.55rem;
  width: min(40rem, 100% - 2rem);
  margin-bottom: 1.25rem;
  padding: 1.1rem 1.5rem 1.2rem;
  text-align: center;
  color: var(--ink);
  color-scheme: light;
  background: var(--paper);
  border-radius: 14px;
  box-shadow: 0 8px 30px #2a1a0a66;
}
.notice h2 { margin: 0; font: bold 1.6rem/1.2 var(--font-heading); }
.notice p { margin: 0; font-size: 0.97rem; line-height: 1.45; }
.goals { display: flex; justify-content: center; gap: 1.2rem; margin: 0; padding: 0; list-style: none; }
.goals li { display: flex; align-items: center; gap: 0.3rem; margin: 0; color: #75614c; white-space: nowrap; }
.goals svg { width: 1.4rem; height: 1.4rem; }
.goals .earned { font-weight: bold; color: var(--ink); }
.goals .earned svg { color: #c4820e; fill: var(--hay); }
.notice footer { display: flex; flex-wrap: wrap; justify-content: center; gap: 0.6rem; margin-top: 0.3rem; }
.notice button, .help button { min-height: 2.6rem; padding-inline: 1.2rem; font-size: 1rem; color: var(--ink); background: none; border: 1px solid #b9a27a; }
.notice button:hover { background: #f6e6c0; }
:is(.notice, .help) button.primary { color: #fff; background: #a8402f; border-color: transparent; }
:is(.notice, .help) button.primary:hover { background: #8f3324; }

/* "Give up" is always in a card's right half, and the yes to its question is well inside the left, so
   that no one spot presses both. */
.notice footer.halves { display: grid; grid-template-columns: repeat(2, minmax(0, 1fr)); justify-items: end; }
.halves > :last-child { grid-column: 2; justify-self: start; }
.halves > :only-child, .answers > :last-child { justify-self: end; }
.answers > :first-child { justify-self: start; max-width: calc(100% - 1.5rem); }
.notice .answers button { padding-inline: 0.6rem; line-height: 1.15; white-space: normal; }

.notice form { display: flex; flex-flow: row wrap; justify-content: center; align-items: center; gap: 0.6rem; max-width: none; }
.notice label { display: flex; align-items: center; gap: 0.5rem; margin: 0; font-size: 0.97rem; color: inherit; }
.notice input { width: 5rem; min-height: 2.6rem; font-size: 1.1rem; text-align: center; color: inherit; background: #fff; border: 1px solid #b9a27a; }
.refusal { font-weight: bold; color: #a8402f; }
.notice .sharing button { padding-inline: 0.7rem; }
.copying { overflow-wrap: anywhere; }
.copying:empty { position: absolute; }
.copying span { font-weight: bold; user-select: all; -webkit-user-select: all; }
.scores strong { font: bold 1.4em/1 var(--font-heading); font-variant-numeric: lining-nums; }

.demonstration { place-self: start; gap: 0.3rem; width: 8rem; margin: 0.6rem; padding: 0.5rem; }
.demonstration p { font-size: 0.85rem; line-height: 1.25; }
.demonstration button { min-height: 2.1rem; }

.notice.study { grid-area: horn; place-self: stretch; display: flex; align-items: center; width: auto; min-height: 4rem; margin: 0; padding: 0.5rem; }
.study button { flex: 1; padding-inline: 0.5rem; white-space: nowrap; }
.game:has(.study) .horn { display: none; }

/* The help */

.help { width: min(44rem, 100% - 1.5rem); max-width: none; padding: 1.4rem 1.7rem; color: var(--ink); color-scheme: light; background: var(--paper); }
.help h2 { margin: 0 0 0.4rem; font: bold 1.7rem/1.2 var(--font-heading); outline: none; }
.help h3 { margin: 0; font: bold 1.15rem/1.4 var(--font-heading); color: #a8402f; }
.help p { margin: 0; color: inherit; font-size: 0.97rem; line-height: 1.45; }
.help footer { display: flex; justify-content: end; }
.topics, .keys { display: grid; grid-template-columns: repeat(auto-fit, minmax(15rem, 1fr)); gap: 0.8rem 1.8rem; margin: 1rem 0; }
.keys { row-gap: 0; }

/* An upright phone has room under the picture, which goes to the horn or to a card in its place. */

@media (max-width: 52rem) and (orientation: portrait) {
  .game {
    grid-template:
      "header header" auto
      "count  count" auto
      "stage  stage" auto
      "bales  supplies" auto
      "remark remark" auto
      "horn   horn" 1fr / auto auto;
    column-gap: 0.5rem;
    width: auto;
    padding: 0 0.75rem 1rem;
  }

  .game > header { flex-wrap: wrap; justify-content: space-between; gap: 0.3rem 0; }
  h1 { font-size: 1.4rem; }
  .week { order: 1; gap: 0; width: 100%; }
  .week button { flex: 1; width: auto; }
  .week svg { width: min(0.75rem, 3vw); }
  .game:has(.copying:not(:empty)) { --below: 30rem; }
  .stage { width: clamp(16rem, (100dvh - var(--below, 21rem) - var(--standing, 0rem)) * 5 / 3, 100% + 1.5rem); margin: 0 -0.75rem 0.6rem; border-radius: 0; }
  .standing { gap: 3vw; font-size: min(1rem, 3.5vw); }
  .figures { gap: 2.5vw; }
  .figures dt { font-size: min(0.8rem, 3.2vw); }
  .figures dd { font-size: 1.5rem; }
  .daylight { min-width: 3rem; }
  .remark { min-height: 2.8em; text-wrap: balance; }
  .horn button { flex-direction: column; }
  .horn svg { width: 3rem; height: 3rem; }
  .horn span { text-align: center; }
  .notice { grid-area: remark / remark / horn / horn; place-self: start stretch; width: auto; margin: 0.6rem 0 0; padding: 0.8rem; }
  .notice h2 { font-size: 1.35rem; }
  .notice p { font-size: clamp(0.85rem, 3.6vw, 1rem); line-height: 1.4; }
  .notice button { padding-inline: 0.9rem; }
  .goals { gap: 3vw; }
  .demonstration { grid-area: horn; display: flex; align-items: center; justify-content: space-between; margin: 0; padding: 0.6rem 0.6rem 0.6rem 1rem; }
  .notice.study { align-self: start; }
  .game:has(.notice) .horn, .to-study { display: none; }
}

/* On its side, a phone gives the picture all its height and keeps the rest under one thumb. So does
   any other window that's too short or too narrow for the bars. */

@media (max-height: 37.5rem) and (orientation: landscape), (max-width: 46rem) and (orientation: landscape) {
  .game {
    grid-template:
      "stage  header" auto
      "stage  count" auto
      "stage  bales" auto
      "stage  supplies" auto
      "stage  horn" 1fr
      "remark horn" auto / minmax(0, calc((100dvh - 2.4rem) * 5 / 3)) minmax(13rem, 1fr);
    gap: 0 0.6rem;
    width: auto;
    padding: 0.4rem 0.5rem 0.2rem;
  }

  .game > header { flex-wrap: wrap; justify-content: space-between; gap: 0; padding: 0 0 0.4rem; }
  h1 { font-size: 0.9rem; }
  .warning { font-size: 0.7rem; line-height: 1.1; }
  .week { order: 1; flex-wrap: wrap; gap: 0; width: 100%; }
  .week button { flex: 1 1 14%; width: auto; font-size: 0.7rem; }
  .week svg { width: 0.55rem; height: 0.55rem; }
  .week .long { width: 100%; min-height: 1.5rem; }
  .standing { display: grid; grid-template-columns: auto auto; justify-content: space-evenly; gap: 0; height: auto; margin-bottom: 0.3rem; font-size: 0.85rem; }
  .stage { align-self: center; width: 100%; }
  .figures { justify-content: space-evenly; gap: 0; margin-bottom: 0.4rem; text-align: center; }
  .figures dd { font-size: 1.3rem; }
  .remark { margin: 0.2rem 0; font-size: 0.8rem; }
  .horn { margin-bottom: 0.6rem; }
  .notice.study { align-self: end; margin-bottom: 0.6rem; }
  .notice:not(.demonstration, .study) { align-self: center; gap: 0.3rem; margin: 0; padding: 0.6rem 0.8rem 0.7rem; }
  .notice h2 { font-size: 1.2rem; }
  .notice p { font-size: 0.85rem; }
}

/* A short window has no room for both the calendar and the long harvest's figures. */

@media (max-height: 34rem) {
  .week.can-give-way { display: none; }
}

@media (hover: none) {
  .horn small, .keys { display: none; }
  .horn span { min-width: 7.5rem; }
}

@media (prefers-reduced-motion: no-preference) {
  .notice { animation: rise 250ms ease-out; }
  @keyframes rise { from { opacity: 0; translate: 0 0.75rem; } }
}
