@import "stet/look";

@palette { color: #b8402c; gray: warm }

.stage { position: relative; height: 100dvh; background: #123a44; overflow: hidden; }
.stage > canvas { position: absolute; inset: 0; width: 100%; height: 100%; touch-action: none; }
