// A made forest with its name and advice, which is what's saved and what's shared.
import json { Json }
import unicode
import ./design { Design }

pub const longest_name = 40
pub const longest_advice = 200

pub type Name = Text where 1 <= it.char_count() <= longest_name and not it.is_blank()

pub type Advice = Text
  where it.char_count() <= longest_advice and not it.is_blank() and is_one_line(it)

// The advice is kept out of the design, which is all that the game, the verdict, a score and the
// maker's Undo are given.
pub data Made { name: Name, design: Design, advice: Advice? = none }
pub Made is Json

pub fn Made.duplicate(self) -> Made {
  claim result.design == @design and result.advice == @advice

  var name = ""
  for letter in "Copy of {@name}".chars {
    if name.char_count() < longest_name { name.push_char(letter) }
  }

  Made { ..self, name: Name.of(name) else panic("it's been cut to fit") }
}

pub data TooLong { characters: Int }

// The advice that's meant by what was typed, which is none if that's blank.
pub fn advice_from(typed: Str) -> Advice? {
  spec tidied = unicode.trim(on_one_line(typed))
  claim fails == (not tidied.is_blank() and tidied.char_count() > 200)
  claim if succeeds {
    if tidied.is_blank() { result is none } else { result == tidied }
  }

  // What needs no tidying is never altered, whatever it has in it.
  claim if is_one_line(typed) and unicode.trim(typed) == typed and not typed.is_blank() {
    if succeeds { result == typed }
  }

  line = unicode.trim(on_one_line(typed))
  if line.is_blank() { return none }
  if line.char_count() > longest_advice { fail TooLong { characters: line.char_count() } }
  Advice.of(line) else panic("its line breaks have been replaced")
}

fn on_one_line(text: Str) -> Text {
  claim is_one_line(result)
  claim if is_one_line(text) { result == text }

  var line = "", follows_return = false
  for letter in text.chars {
    invariant if is_one_line(text) {
      line.bytes + _rest.bytes == text.bytes and is_one_line(_rest)
    }

    // A return and the line feed after it are one break.
    if not (follows_return and letter == '\n') {
      line.push_char(if is_line_break(letter) { ' ' } else { letter })
    }

    follows_return = letter == '\r'
  }

  line
}

fn is_one_line(text: Str) -> Bool { not text.chars.any(letter => is_line_break(letter)) }

fn is_line_break(letter: Char) -> Bool {
  letter is '\n'..='\r' | '\u{85}' | '\u{2028}' | '\u{2029}'
}
