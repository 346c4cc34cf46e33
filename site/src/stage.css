canvas {
  grid-area: island;
  width: 100%;
  height: 100%;
  /* The painter sizes the canvas to its box, so the box mustn't depend on the canvas. */
  contain: size;
  touch-action: pinch-zoom;
  user-select: none;
  -webkit-tap-highlight-color: transparent;
}

canvas.can-pour { cursor: pointer }
canvas:focus-visible { outline-offset: -4px; border-radius: 12px }
