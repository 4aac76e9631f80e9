@import "stet/look";

@palette { color: #e8a62c; gray: warm }

canvas { display: block; width: 100%; aspect-ratio: 5 / 3; }
