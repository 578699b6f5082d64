@import "stet/look";

@palette { color: #e8b44c; gray: warm }

#plan { display: block; width: 1200px; aspect-ratio: 1600 / 1040; touch-action: none; }
