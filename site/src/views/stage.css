svg {
  display: block;
  width: 100%;
  max-height: max(20rem, 100dvh - 6.5rem);
  user-select: none;
  -webkit-tap-highlight-color: transparent;
  touch-action: manipulation;
}
