// A made forest with its name, which is what's saved and what's shared.
import json { Json }
import ./design { Design }

pub const longest_name = 40

pub type Name = Text where 1 <= it.char_count() <= longest_name and not it.is_blank()

pub data Made { name: Name, design: Design }
pub Made is Json

pub fn Made.duplicate(self) -> Made {
  var name = ""
  for letter in "Copy of {@name}".chars {
    if name.char_count() < longest_name { name.push_char(letter) }
  }

  Made { ..self, name: Name.of(name) else panic("it's been cut to fit") }
}
