@import "stet/look";

@palette { color: #c2571a; gray: warm }

.mat {
  background: #24493f;
}

.mat canvas {
  display: block;
  width: 900px;
  aspect-ratio: 5 / 4;
}
