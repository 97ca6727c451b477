@import "stet/look";

@palette { color: #f2b84b; gray: cool }

:root {
  --font-heading: "Iowan Old Style", "Palatino Linotype", Palatino, Georgia, serif;
  --night: #0d1630;
  --panel: #16234a;
  --rule: #31447a;
  --gold: #f6c453;
  --peach: #ffa8a0;
  --jade: #8fe0b6;
  --frost: #a9cdf5;
  --alarm: #ff7361;
  --paper: #fbf1dc;
  --faint: #aab7d8;
}

body {
  min-height: 100dvh;
  color: var(--paper);
  background: radial-gradient(ellipse at 35% 45%, #22397a, var(--night) 70%) var(--night);
}
