// The letters that ask clients for what's missing.
import ./checklists { Item }
import ./clients { Id }
import ./days { Span }
import ./doubts
import ./expectations
import ./log { Log }
import ./periods { Year }
import ./reviews

// Returns one letter for each client who owes something, unless a paper of theirs is in doubt.
pub fn letters(book: Log, year: Year) -> Map<Id, Text> {
  spec span = periods.days_of(year)

  // A client gets a letter exactly when they haven't left, no paper of theirs is in doubt, and an
  // expected paper isn't settled.
  claim every _, client in book.clients {
    has_doubt = any row: Size { doubts.is_in_doubt(client, row, book.rules, span) }
    result.has(client.id)
      == (not client.has_left_by(year) and not has_doubt and any account in client.accounts {
        any paper in expectations.expected(account, book.rules.implications, span) {
          not checklists.is_settled(account, paper, span)
        }
      })
  }

  // Each letter is made from its own client's name and owed items, and from nobody else's.
  claim every id, text in result {
    book.clients.get(id) is some(client)
      and text == letter(
        client.name,
        checklists.owed(client.checklist(book.rules, year)),
        year,
        book.rules.firm,
      )
  }

  var found = Map<Id, Text>()
  for _, client in book.clients {
    review = reviews.review(client, book.rules, year)
    if review.standing is :waiting {
      found[client.id] = letter(client.name, review.owed, year, book.rules.firm)
    }
  }

  found
}

// An account's items have to be next to each other.
fn letter(name: Str, owed: [Item], year: Year, firm: Str?) -> Text {
  // It leaves no item out.
  claim every item in owed { result.contains(item_lines(item)) }

  var text = "Subject: Papers we still need for {year}\n\nDear {name},\n\n"
  text.add("To start on your {year} return, we still need the following.\n")

  for at, item in owed {
    invariant every done in owed[..at] { text.contains(item_lines(done)) }

    if at == 0 or owed[at - 1].account != item.account { text.add("\n{item.account}\n") }
    text.add(item_lines(item))
  }

  text.add("\nThere's no need to send anything else again. If one of these no longer applies,\n")
  text.add("or something has changed that we haven't heard about, please let us know.\n\n")
  text.add(if firm is some(signature) { "Thank you,\n{signature}\n" } else { "Thank you.\n" })

  text
}

fn item_lines(item: Item) -> Text {
  var text = "  - {item.paper.kind.title}"
  if item.paper.issuer is some(issuer) { text.add(" from {issuer.text}") }
  if item.paper.reason is :event(event) {
    text.add(
      " [{event.what.name.replace("-", " ")}, {periods.describe(Span { first: event.day, last: event.day })}]"
    )
  }

  :gaps(spans) = item.status else return "{text}\n"
  text.add(", covering:\n")
  for span in spans { text.add("      {periods.describe(span)}\n") }
  text
}
