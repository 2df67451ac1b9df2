@import "stet/look";

@palette { color: #ff8f7a; gray: cool }

.scene canvas { display: block; width: 100%; aspect-ratio: 2800 / 1600 }
