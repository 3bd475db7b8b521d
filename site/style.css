@import "stet/look";
@palette { color: #f2a35e }

html, body { margin: 0; height: 100%; overflow: hidden; background: #1b1730; }
canvas { position: fixed; inset: 0; width: 100%; height: 100%; touch-action: none; }

.notice { position: fixed; inset: 40% 1rem auto; text-align: center; }
