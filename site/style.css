@import "stet/look";

@palette { color: #ff7a33; gray: cool }

body { margin: 0; background: #082338 }
canvas { display: block; width: 100%; height: 100dvh }
