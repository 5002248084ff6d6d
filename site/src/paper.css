.paper {
  position: relative;
  overflow: hidden;
  border-radius: 3px;
  background: var(--cream);
  box-shadow: 0 2px 4px #0008, 0 18px 44px #0007;
}

.paper:has(:focus-visible) { outline: 2px solid var(--crema); outline-offset: 3px }

canvas {
  display: block;
  width: 100%;
  height: auto;
  outline: none;
  cursor: crosshair;
  touch-action: none;
  -webkit-user-select: none;
  user-select: none;
}

.outline {
  position: absolute;
  inset: 0;
  width: 100%;
  height: 100%;
  fill: none;
  stroke: #5d361b99;
  stroke-width: 1.3;
  stroke-dasharray: 4 5;
  pointer-events: none;
}
