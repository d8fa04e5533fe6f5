test "the starter's rules are read, and names match in any case" {
  rules = parse(starter)
  expect rules.firm == "Your accountants"
  expect rules.kind("w-2") == Kind { name: "W-2", cadence: :yearly, title: "Form W-2 (wages)" }
  expect rules.kind("W-9") is none

  sale = rules.event("Sold-Rental") else panic("the starter has this event")
  expect sale.effect == :closes
  expect sale.needs.map(kind => kind.name) == ["sale-statement", "rent-statement"]
  expect rules.implications.map(rule => "{rule.premise.name}>{rule.conclusion.name}").join(" ")
    == "1098>property-tax rent-statement>property-tax rent-statement>insurance sale-statement>1099-S"
}

test "a file from Windows is read" {
  expect parse("\u{feff}# Ours\r\n\r\npaper\ta once A\r\n").kinds.size == 1
}

fn refusal(line: Str) -> Text {
  _ = parse("paper a once A\nevent e keeps\n\n{line}") catch e { return "{e.line}: {e.message}" }
  "accepted"
}

test "a mistake is refused with its line" {
  expect refusal("paper A yearly Again") == "4: the paper A is declared twice"
  expect refusal("event E opens") == "4: the event E is declared twice"
  expect refusal("paper b monthly B") == "4: expected once, yearly or day-for-day after b"
  expect refusal("event f a") == "4: expected opens, closes or keeps after f"
  expect refusal("event f opens a b") == "4: no line above declares the paper b"
  expect refusal("rule a implies b") == "4: no line above declares the paper b"
  expect refusal("paper b once \u{7}") == "4: this line has a control character"
  expect refusal(each("firm", "paper b once", "rule a implies", "a implies a"))
    .starts_with("4: expected `firm NAME`")
}

test "a damaged file is read or refused" (position: u16, replacement: Char) {
  at = Int(position) % starter.size
  _ = parse("{starter[..at]}{replacement}{starter[at + 1..]}") catch e { expect e.line >= 1 }
}
