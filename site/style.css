@import "stet/look";

@palette { color: #f2b632; gray: warm }

body { background: #1d100b }

.stage {
  position: relative;
  aspect-ratio: 5 / 3;
  overflow: hidden;
  border-radius: 14px;
}

.stage canvas { position: absolute; inset: 0; width: 100%; height: 100% }
