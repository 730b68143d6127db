import ../puzzles/all { puzzles }
import ../puzzles/blank

test "advice loses the spaces at its ends, and nothing else" {
  expect advice_from("  Mind the gap. <b>100%</b> & 🐬  ") == "Mind the gap. <b>100%</b> & 🐬"
  expect advice_from("\u{a0}Wait.  Then\tgo.\u{3000}\n") == "Wait.  Then\tgo."
}

test "each line break becomes one space" {
  gap = each("\n", "\r\n", "\r", "\u{b}", "\u{c}", "\u{85}", "\u{2028}", "\u{2029}")
  expect advice_from("Go low.{gap}Then high.") == "Go low. Then high."
  expect advice_from("{gap}Go low.{gap}{gap}Then high.{gap}") == "Go low.  Then high."
}

expect advice_from(each("", "   ", " \r\n ", "\u{200b}", " ".repeat(300))) is none

test "advice has up to 200 characters once it's tidied, however many bytes they take" {
  letter = each("a", "é", "🐬")
  expect advice_from("  {letter.repeat(200)}\n") == letter.repeat(200)
  expect advice_from("{letter.repeat(198)}\r\n{letter}") == "{letter.repeat(198)} {letter}"
  expect advice_from(" {letter.repeat(201)} ") fails TooLong { characters: 201 }
}

test "advice that's saved again stays as it is" (typed: Text) {
  saved = (advice_from(typed) catch _ { return }) else return
  expect advice_from(saved) == saved
}

test "only a copy of a made forest starts with advice" {
  expect blank.forest().advice is none
  expect puzzles.all(puzzle => puzzle.as_made().duplicate().advice is none)
  expect Made { ..blank.forest(), advice: "Up twice." }.duplicate().advice == "Up twice."
}
