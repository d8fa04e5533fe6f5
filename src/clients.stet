// A client, their accounts, and their checklist for a year.
import ./accounts { Account, Arrival, Fact }
import ./checklists { Item }
import ./days { Span }
import ./expectations
import ./names { Name }
import ./periods
import ./rules { Rules }

// An id also names the client's request file, so it's kept to what any file system accepts.
pub type Id = Text
  where 1 <= it.size <= 100
    and it[0] != '-'
    and it.bytes.all(byte => byte is 'a'..='z' | '0'..='9' | '-')

pub fn parse_id(typed: Str) -> Id? { Id.of(key_of(typed)) }

// Returns what a client's cell is matched by, even if that's no id.
pub fn key_of(typed: Str) -> Text { typed.trim().lower_ascii() }

pub type Client {
  pub readonly id: Id,
  pub readonly name: Text,
  pub last_year: periods.Year? = none,  // Set once they have left the firm.
  pub readonly accounts: List<Account> = [],
}
  // No account is split in two, where one half could be asked for what the other has.
  claim every later in 0..@accounts.size {
    every earlier in 0..later { @accounts[earlier].name.key != @accounts[later].name.key }
  }

pub fn Client.new(take id: Id, take name: Text) -> Client { Client { id, name } }

pub fn Client.has_left_by(self, year: periods.Year) -> Bool {
  // They are still a client for their last year.
  claim (not result) == (@last_year is none or (@last_year is some(last) and year <= last))

  @last_year is some(last) and last < year
}

pub fn Client.checklist(self, firm: Rules, year: periods.Year) -> List<Item> {
  spec span = periods.days_of(year)

  claim if @has_left_by(year) {
    result.is_empty()
  } else {
    result == @accounts.flat_map(account => checklists.items_of(account, firm.implications, span))
  }

  // An item is owed exactly when some account expects a paper that isn't settled.
  claim (any item in result { item.is_owed() })
    == (not @has_left_by(year) and any account in @accounts {
      any paper in expectations.expected(account, firm.implications, span) {
        not checklists.is_settled(account, paper, span)
      }
    })

  claim result.is_empty()
    == (@has_left_by(year) or every account in @accounts {
      expectations.expected(account, firm.implications, span).is_empty()
    })

  claim every arrival: Arrival {
    (any item in result { item.is_helped_by(arrival, span) })
      == (not @has_left_by(year) and @could_use(arrival, firm, span))
  }

  if @has_left_by(year) { return [] }
  checklists.checklist(@accounts, firm.implications, periods.days_of(year))
}

// Whether `arrival` would supply something that one of the accounts lacks.
pub spec fn Client.could_use(self, arrival: Arrival, firm: Rules, year: Span) -> Bool {
  any account in @accounts {
    checklists.could_use(account, arrival, firm.implications, year)
  }
}

pub fn Client.account(self, name: Name) -> read Account? {
  from self

  @accounts.first_where(one => one.name.key == name.key)
}

// Adds the fact to the account with this name, which is added if it's new.
pub fn Client.add(edit self, name: Name, take fact: Fact) {
  claim @id == old @id and @name == old @name and @last_year == old @last_year

  // The client now has this fact under this name, all that they had before, and nothing else.
  claim every key: Text {
    every other: Fact {
      @has(key, other) == ((old self).has(key, other) or (key == name.key and other == old fact))
    }
  }

  at = @accounts.find_where(account => account.name.key == name.key) else {
    @accounts.push(Account { name })
    @accounts.size - 1
  }

  @accounts[at].add(fact)
}

// Whether the fact is under the account whose name has this key.
pub spec fn Client.has(self, key: Str, fact: Fact) -> Bool {
  any account in @accounts { account.name.key == key and account.has(fact) }
}

expect parse_id(" Lee-2") == "lee-2"
expect ["", "-x", "../lee", "ann lee", "lée"].all(typed => parse_id(typed) is none)
