@import "stet/look";

@palette { color: #f2b84b; gray: cool }

:root {
  --font-heading: "Iowan Old Style", "Palatino Linotype", Palatino, Georgia, serif;
  --night: #0d1630;
  --panel: #16234a;
  --rule: #31447a;
  --gold: #f6c453;
  --peach: #ffa8a0;
  --jade: #8fe0b6;
  --frost: #a9cdf5;
  --alarm: #ff7361;
  --paper: #fbf1dc;
  --faint: #aab7d8;

  /* The board's own colors, wherever it's drawn. */
  --terrace: #101b3d;
  --tile: #2c4481;
  --garden: #23765f;
  --peril: #e8402fb0;

  --pill-height: 2.2rem;
  --pill-gap: 0.3rem;
}

body {
  min-height: 100dvh;
  color: var(--paper);
  background: radial-gradient(ellipse at 35% 45%, #22397a, var(--night) 70%) var(--night);
}

/* Its least height is in src/taps.css, with all else that keeps the page still under a finger. */
.page {
  /* These are the names that Stet's look goes by. */
  --background: var(--night);
  --foreground: var(--paper);
  --card: var(--panel);
  --popover: var(--panel);
  --muted: #1d2d5c;
  --muted-foreground: var(--faint);
  --accent: #263b74;
  --secondary: #2f4585;
  --border: var(--rule);

  display: grid;
  grid-template: auto 1fr / minmax(0, 1fr);
  max-width: 86rem;
  margin-inline: auto;
  padding: 0.9rem 1.5rem;
  background: none;
}

.masthead { display: flex; flex-wrap: wrap; gap: 0.5rem 1rem; align-items: center; justify-content: space-between }
.masthead h1 { margin: 0; color: var(--gold); font-size: clamp(1.4rem, 3vw, 2rem); line-height: 1.1 }
.masthead p { margin: 0; color: var(--faint) }

main {
  display: grid;
  grid-template-columns: minmax(0, 1fr) 23rem;
  gap: 1.5rem;
  align-items: start;
  margin-top: 0.9rem;
}

.sidebar { display: flex; flex-direction: column; gap: 0.8rem; align-self: stretch }
.sidebar section > h2 { margin: 0 0 0.2rem; color: var(--gold); font-size: 1.05rem }

/* A button for one of a few choices: the players, the level, the formation or who opens. */
.plain.option {
  border: 1px solid var(--rule);
  border-radius: 0.7rem;
  font-weight: 600;
  text-align: center;
  white-space: normal;
}

.option[aria-pressed="true"] { border-color: var(--gold); background: #f6c45322 }

/* A round button: a strength to send, or a tool for arranging. */
.pill { min-height: var(--pill-height); border-radius: calc(var(--pill-height) / 2); font-weight: 600 }
.plain.pill { border: 1px solid var(--rule) }
.pill[aria-pressed="true"] { color: var(--night); background: var(--gold) }

@media (hover: hover) {
  .plain.pill:hover { border-color: var(--gold) }
}

/* A list of figures between two lines: the duel's tally, or the counts while arranging. */
.readout {
  display: grid;
  grid-template-columns: 1fr;
  margin: 0;
  padding-block: 0.8rem;
  border-block: 1px solid var(--rule);
}

.readout dt { color: var(--faint); font-weight: 400 }
.readout dd { margin: 0 }
.figure { font-weight: 600; font-variant-numeric: tabular-nums }

/* A cell's tooltip lies over its neighbors, and mustn't take their clicks. */
.tip { pointer-events: none }

/* On a narrow screen the board goes between the status and the rest of the sidebar. */
@media (max-width: 56rem) {
  .page { padding-inline: 0.8rem }
  main { grid-template-columns: minmax(0, 1fr); gap: 0.7rem; align-content: start }
  .masthead .row { gap: 0.25rem }
  .sidebar { display: contents }
  .banner { order: -2 }
  .stage { order: -1; margin-inline: -0.7rem }
}

/* A high contrast theme has its own colors for what's chosen and what's disabled. They overrule
   every view's, since half of each pair can't be read with half of the other. */
@media (forced-colors: active) {
  button[aria-pressed="true"] {
    border-color: CanvasText !important;
    outline-color: CanvasText !important;
    color: HighlightText !important;
    background: Highlight !important;
  }

  button[aria-pressed="true"]:disabled { color: Canvas !important; background: GrayText !important }
  button small { color: inherit !important }
  button:disabled { border-color: GrayText; color: GrayText; opacity: 1 }
}
