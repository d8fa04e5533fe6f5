// The firm's rules: its kinds of paper, its events, and which papers imply others.
import ./names

pub table Cadence | word: Str {
  once            | "once"
  yearly          | "yearly"
  day_for_day     | "day-for-day"
}

// Staff type a kind's name, and clients read its title.
pub data Kind { name: Text, cadence: Cadence, title: Text }

// What an event does to its account.
pub type Effect = opens | closes | keeps

pub data EventType { name: Text, effect: Effect, needs: List<Kind> }
pub data Implication { premise: Kind, conclusion: Kind }

// The maps' keys come from `names.key_of`.
pub data Rules {
  firm: Text? = none,
  kinds: Map<Text, Kind> = Map(),
  events: Map<Text, EventType> = Map(),
  implications: List<Implication> = [],
}

pub fn Rules.kind(self, name: Str) -> Kind? { @kinds.get(try names.key_of(name)) }
pub fn Rules.event(self, name: Str) -> EventType? { @events.get(try names.key_of(name)) }

pub data BadRule { line: Int, message: Text }

type Refusal { message: Text }

// A line may only name papers that lines above it declare.
pub fn parse(text: Str) -> Rules {
  var rules = Rules {}
  for index, line in text.trim_prefix("\u{feff}").lines() {
    if line.trim().starts_with("#") { continue }
    tidy = names.Name.of(line) else {
      if line.chars.all(c => c.is_space()) { continue }
      fail BadRule { line: index + 1, message: "this line has a control character" }
    }

    rules.add(tidy.text.words().list()) catch e {
      fail BadRule { line: index + 1, message: e.message }
    }
  }

  rules
}

fn Rules.add(edit self, words: [Str]) {
  match words {
    ["firm", _, ..] => @firm = words[1..].join(" ")
    ["paper", name, cadence, _, ..] => @add_kind(name, cadence, words[3..].join(" "))
    ["event", name, effect, ..] => @add_event(name, effect, words[3..])
    ["rule", premise, "implies", _, ..] => for conclusion in words[3..] {
      implication = Implication { premise: @declared(premise), conclusion: @declared(conclusion) }
      @implications.push(implication)
    }
    else => fail Refusal {
      message: "expected `firm NAME`, `paper KIND CADENCE TITLE`, `event NAME EFFECT KIND...` or "
        + "`rule KIND implies KIND...`",
    }
  }
}

fn Rules.add_kind(edit self, name: Str, cadence_word: Str, title: Str) {
  cadence = Cadence.all.first_where(one => one.word == cadence_word)
    else fail Refusal { message: "expected once, yearly or day-for-day after {name}" }

  if @kind(name) is not none {
    fail Refusal { message: "the paper {name} is declared twice" }
  }

  @kinds[key_of_word(name)] = Kind { name, cadence, title }
}

fn Rules.add_event(edit self, name: Str, effect_word: Str, needed: [Str]) {
  effect = Effect.from_name(effect_word)
    else fail Refusal { message: "expected opens, closes or keeps after {name}" }

  if @event(name) is not none {
    fail Refusal { message: "the event {name} is declared twice" }
  }

  needs = needed.map(kind => @declared(kind))
  @events[key_of_word(name)] = EventType { name, effect, needs }
}

fn Rules.declared(self, name: Str) -> Kind {
  @kind(name) else fail Refusal { message: "no line above declares the paper {name}" }
}

fn key_of_word(word: Str) -> Text { names.key_of(word) else panic("a word of a name is a name") }

// The rules that a new folder starts with.
pub const starter: Str = embed "starter-rules.txt"
