@import "stet/look";

@palette { color: #1f6f5c; gray: warm }

.drawing {
  fill: none;
  stroke: #33302b;
  stroke-width: 1.7;
  stroke-linecap: round;
  stroke-linejoin: round;
  overflow: visible;
}

.library { position: absolute }
