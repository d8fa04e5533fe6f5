// Writes names into the commands that messages offer, so that staff can paste them into bash.
import ./names { Name }

// Without the `--`, a name that starts with a dash would be read as an option, quoted or not.
pub fn operands(all: [Name]) -> Text {
  words = all.map(quoted).join(" ")
  if all.any(starts_with_dash) { "-- {words}" } else { words }
}

pub fn account_option(name: Name) -> Text {
  if starts_with_dash(name) { "--account={quoted(name)}" } else { "--account {quoted(name)}" }
}

fn starts_with_dash(name: Name) -> Bool { name.text.starts_with("-") }

// Bash gives these a meaning even between double quotes.
const special = ascii_set("$\"!`\\")

fn quoted(name: Name) -> Text {
  if name.text.find_in(special) is none { return "\"{name.text}\"" }
  "'{name.text.replace("'", `'\''`)}'"
}
