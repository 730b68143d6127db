import ../puzzles/all { puzzles }
import ./design { Brush }
import ./helpers { copy_of, design_of }

// This is spelled out from the form in README.md. Links that have been sent have to go on opening.
fn by_hand(head: Str = "L21", land: Str = "abhuc", top: Str = "dehlqv") -> Text {
  "forest=Qm90bw.{head}{land.pad_end(108, fill: 'f')}{top.pad_end(108, fill: 'a')}"
}

test "a link has the form that the README gives" {
  forest = Made { name: "Boto", design: design_of("0~M 0C 0o^/2 1T>/4 1Tv 4T<") }
  expect write(forest) == by_hand() and read(by_hand()) == forest
}

test "each of the twelve reads back, with a name that has markup and an emoji in it" {
  forest = Made { name: "Boto's <b> & 100% 🐬", design: puzzles[each(0..puzzles.size)].design() }
  expect read(write(forest)) == forest
  expect write(forest).percent_encode(
    keep: ascii_set_where(c => c is 'a'..='z' | 'A'..='Z' | '0'..='9' | '-' | '_' | '.' | '=')
  ) == write(forest)
}

type Spot = Int where 0 <= it < 88

test "any forest reads back, and doesn't open at all if its link is cut short" (
  name: Name,
  advice: Advice?,
  edits: List<(Spot, Brush)>,
) {
  var design = copy_of("Over the Bank")
  for (tile, brush) in edits {
    design.paint(tile, brush) catch _ { continue }
  }

  whole = write(Made { name, design, advice })
  expect read(whole) == Made { name, design, advice }
  for size in 0..whole.size { expect read(whole.first_bytes(size)) is none }
}

test "a link that breaks the limits doesn't open" {
  fragment = each(
    by_hand(head: "L11"),
    by_hand(head: "L51"),
    by_hand(head: "L20"),
    by_hand(head: "L23"),
    by_hand(head: "S21"),
    by_hand(head: "X21"),
    by_hand(land: "abi"),
    by_hand(land: "aby"),
    by_hand(top: "dez"),
    by_hand(top: "deccccc"),
    by_hand(top: "da"),
    by_hand(top: "ded"),
    by_hand() + "a",
  )
  expect read(fragment) is none
}

test "a name has 1 to 40 characters, however many bytes they take" {
  expect read(by_hand().replace("Qm90bw", codec.base64_url("🐬".repeat(40)))) is not none
  name = each("", " ", "a".repeat(41))
  expect read(by_hand().replace("Qm90bw", codec.base64_url(name))) is none
  expect read(by_hand().replace("Qm90bw", codec.base64_url([0xff]))) is none
}

test "advice follows the name, as the README says" {
  forest = Made { ..read(by_hand()) else panic("it opens"), advice: "Up twice." }
  fragment = by_hand().replace("Qm90bw", "Qm90bw~VXAgdHdpY2Uu")
  expect write(forest) == fragment and read(fragment) == forest
}

fn advised(advice: [u8]) -> Text { by_hand().replace(".", "~{codec.base64_url(advice)}.") }

test "a link whose advice breaks the limits doesn't open" {
  expect read(advised("🐬".repeat(200)))?.advice == "🐬".repeat(200)
  expect read(advised(each("", " ", "a".repeat(201), "a\nb", "a\u{2028}b"))) is none
  expect read(advised([0xff])) is none and read(advised("a").replace(".", "~YQ.")) is none
}
