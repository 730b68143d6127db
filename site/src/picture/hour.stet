// The time of day. The backdrop runs from `sun` through `haze` and `shade` to `depths`, and `cast`
// is laid over the forest itself.
pub table Hour | sun: Literal | haze: Literal | shade: Literal | depths: Literal | cast: Literal {
  morning      | "#d6dd9a"    | "#6fae8a"     | "#1f6663"      | "#0a3038"       | "transparent"
  evening      | "#ffd9a0"    | "#e39a78"     | "#6b5570"      | "#1b2c44"       | "rgb(255 140 70 / 0.07)"
  night        | "#b9d4ea"    | "#44709c"     | "#1c3560"      | "#0a1830"       | "rgb(20 40 120 / 0.17)"
}
