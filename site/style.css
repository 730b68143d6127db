@import "stet/look";

@palette { color: #f58fb0; gray: cool }

body {
  margin: 0;
  background: #0b2b2c;
}

.game {
  display: grid;
  height: 100dvh;
}

#forest {
  width: 100%;
  height: 100%;
}
