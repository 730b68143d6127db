@import "stet/look";

@palette { color: #f58fb0; gray: cool }

body {
  margin: 0;
  background: #0b2b2c;
}

.game {
  display: grid;
  height: 100dvh;
  isolation: isolate;
}

#forest {
  width: 100%;
  height: 100%;
}

#backdrop {
  position: fixed;
  inset: 0;
  z-index: -1;
  width: 100%;
  height: 100%;
}
