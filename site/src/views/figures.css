.strength text {
  fill: #fff7e0;
  font: 700 17px var(--font-sans);
  text-anchor: middle;
}

.portrait { flex: none; width: 3.6rem }
