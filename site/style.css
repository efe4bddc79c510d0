@import "stet/look";

@palette { color: #b8372b; gray: warm }

main { position: fixed; inset: 0 }
canvas { position: absolute; inset: 0; z-index: -1; width: 100%; height: 100% }
