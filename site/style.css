@import "stet/look";

@palette { color: #e0a93f; gray: warm }

canvas { width: 840px }
