canvas {
  position: absolute;
  inset: 0;
  width: 100%;
  height: 100%;
  outline: none;
  cursor: pointer;
  touch-action: none;
}

canvas.dragging { cursor: grabbing; }
