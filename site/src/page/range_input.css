/* A slider of this class lies over a chart, with no track. Each chart gives it a thumb of its own. */
.cursor { position: absolute; inset: 0; width: 100%; height: 100%; margin: 0; padding: 0; appearance: none; background: none; cursor: ew-resize; }
.cursor::-webkit-slider-runnable-track { height: 100%; background: none; }
.cursor::-webkit-slider-thumb { height: 100%; margin: 0; appearance: none; border: none; }
.cursor::-moz-range-track { background: none; }
.cursor::-moz-range-thumb { height: 100%; border: none; }
