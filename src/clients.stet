import ./accounts { Account }
import ./checklists { Item }
import ./names { Name }
import ./periods
import ./rules { Rules }

// An id also names the client's request file, so it's kept to what any file system accepts.
pub type Id = Text
  where 1 <= it.size <= 100
    and it[0] != '-'
    and it.bytes.all(byte => byte is 'a'..='z' | '0'..='9' | '-')

pub fn parse_id(typed: Str) -> Id? { Id.of(typed.trim().lower_ascii()) }

pub data Client {
  id: Id,
  name: Text,
  last_year: periods.Year? = none,  // Set once they have left the firm.
  accounts: List<Account> = [],
}

pub fn Client.has_left_by(self, year: periods.Year) -> Bool {
  @last_year is some(last) and last < year
}

pub fn Client.checklist(self, firm: Rules, year: periods.Year) -> List<Item> {
  if @has_left_by(year) { return [] }
  checklists.checklist(@accounts, firm.implications, periods.days_of(year))
}

// Returns the account, which is added if it's new.
pub fn Client.account_or_new(edit self, name: Name) -> edit Account {
  at = @accounts.find_where(account => account.name.key == name.key) else {
    @accounts.push(Account { name })
    @accounts.size - 1
  }

  @accounts[at]
}

expect parse_id(" Lee-2") == "lee-2"
expect ["", "-x", "../lee", "ann lee", "lée"].all(typed => parse_id(typed) is none)
