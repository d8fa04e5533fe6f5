// Names that staff type, which match whatever their case and spacing.
import unicode

pub type Name { pub readonly text: Text, pub readonly key: Text }

// Returns none if the name is blank, or isn't one line of printable text.
pub fn Name.of(typed: Str) -> Name? {
  var spaced = ""
  for c in typed.chars {
    spaced.push_char(if c.is_space() { ' ' } else { c })
  }

  text = spaced.words().list().join(" ")
  if text.is_empty() or text.chars.any(c => c.is_unsafe_to_print()) { return none }
  Name { text, key: unicode.name_key(text) }
}

// Returns the key under which a typed name is looked up, or none if it couldn't be a name.
pub fn key_of(typed: Str) -> Text? { (try Name.of(typed)).key }

expect key_of(" First\u{a0}National \n BANK") == key_of("first national bank")
expect key_of("Caf\u{e9}") == key_of("CAFE\u{301}")
expect key_of("Chase 1234") != key_of("Chase 1235")
expect Name.of(" Acme  Corp ")?.text == "Acme Corp"
expect Name.of(" \t") is none
expect Name.of("Acme\u{1b}[2J") is none
