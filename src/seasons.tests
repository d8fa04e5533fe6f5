// Plays a generated season through the real commands, and checks each answer against the model.
import server/scenarios { read_file, run_command, write_file }
import ./commands { papers, refusal }
import ./model { Books, Output, Paper, Period, Place, Spelling, Step, TestYear, Who }

// What staff do in a generated season. `receive` is Ann's paper from Ash, with no account named,
// and `add_by_hand` writes the same straight into log.csv.
pub type Action =
  | log(Place, Step)
  | receive(Paper, Period)
  | add_by_hand(Paper, Period)
  | end_client(Who, TestYear)
  | undo(Who, rows_back: u8)
  | rename(from: Place, to: Place)
  | review(TestYear)

type Entered = step(Place, Step) | departure(Who, TestYear)

// A paper is unassigned if it's under its issuer's name only because nobody named an account.
data Row {
  entered: Entered,
  spelling: Spelling,
  renamed_as: Spelling? = none,  // How the latest rename spelled its account.
  is_undone: Bool = false,
  is_unassigned: Bool = false,
}

// The rows that have been added to `first_log`.
type Season { rows: List<Row> = [] }

pub const first_log =
  "client,entry,what,account,issuer,period,note\nann,client,ANN,,,,\nbo,client,BO,,,,\n"

const first_row = 4

pub fn play(actions: [(Action, Spelling)], year: TestYear) {
  var season = Season {}
  for (action, spelling) in actions { season.act(action, spelling) }
  review(season.books(), year)
}

fn Season.books(self) -> Books {
  var books = Books {}
  for at, row in @rows {
    if row.is_undone { continue }
    match row.entered {
      :step(place, step) => books.add(first_row + at, place, step, row.is_unassigned)
      :departure(who, year) => books.last_years[who] = year
    }
  }

  books
}

// Runs a command that has to be accepted unless the model refuses it, once staff have said whose
// the earlier papers are. Then runs it again, which has to change nothing.
fn Season.enter(edit self, arguments: Str, row: Row) {
  before = read_file("log.csv") else panic("there's a log")
  result = run_command(arguments)
  message = result.stdout
  after = read_file("log.csv") else panic("there's a log")

  if message.strip_prefix("That's already logged, in row ") is some(rest) {
    number = rest.trim_suffix(".\n").to_int() else panic("that's a row's number")
    expect @rows[number - first_row].logs(row.entered)
    expect (result.exit_code, result.stderr, after) == (0, "", before)
    return
  }

  if row.entered is :step(place, step) {
    books = @books()
    if model.why_refused(books.rows_of(place), step) is some(reason) {
      expect (result.exit_code, message, after) == (1, "", before)
      expect result.stderr.contains(reason)
      return
    }

    queried = books.rows_queried(place, step)
    if not queried.is_empty() {
      expect (result.exit_code, message, after) == (1, "", before)
      expect result.stderr.lower_ascii().contains("or `papers assign ann \"ash\" {queried[0]}")
      _ = papers("assign ann ash {queried.map(number => "{number}").join(" ")}")
      for number in queried { @rows[number - first_row].is_unassigned = false }
      return @enter(arguments, row)
    }
  }

  expect (result.exit_code, result.stderr) == (0, "")
  expect message.starts_with("Logged in row {first_row + @rows.size}.\n")
  expect after.starts_with(before)
  @rows.push(row)

  expect papers(arguments).starts_with("That's already logged")
  expect read_file("log.csv") == after
}

// This compares commands, since two draws of a period's ends can give the same one.
fn Row.logs(self, entered: Entered) -> Bool {
  not @is_undone and plain_command(@entered) == plain_command(entered)
}

// Whether all of the row's names are in the case that this spelling gives them.
fn Row.has_case_of(self, spelling: Spelling) -> Bool {
  [@spelling, @renamed_as else @spelling].all(one => (one is :upper) == (spelling is :upper))
}

fn plain_command(entered: Entered) -> Text {
  match entered {
    :step(place, step) => command_for(place, step, :lower)
    :departure(who, year) => "end-client {who.name} {year}"
  }
}

fn command_for(place: Place, step: Step, spelling: Spelling) -> Text {
  who = quoted(place.who.name, spelling)
  account = quoted(place.account, spelling)
  match step {
    :arrival(paper, issuer, period) => "receive {who} {quoted(paper.name, spelling)} {quoted(issuer.name, spelling)} {period.cell()} -a {account}"
    :event(change, when) => "event {who} {quoted(change.name, spelling)} {account} {when.text}"
    :switch(one) => {
      issuers = "{quoted(one.from.name, spelling)} {quoted(one.to.name, spelling)}"
      "switch {who} {quoted(one.paper.name, spelling)} {account} {issuers} {one.when.text}"
    }
    :waiver(paper, issuer, term) => {
      option = if issuer is some(from) { " -i {quoted(from.name, spelling)}" } else { "" }
      "waive {who} {quoted(paper.name, spelling)} {account} {term.cell()} -r ok{option}"
    }
  }
}

fn quoted(name: Str, spelling: Spelling) -> Text { "'{spelling.write(name)}'" }

fn Season.act(edit self, action: Action, spelling: Spelling) {
  books = @books()
  match action {
    :log(place, step) => {
      arguments = command_for(place, step, spelling)
      row = Row { entered: :step(place, step), spelling }
      is_repeat = @rows.any(one => one.logs(row.entered) and one.has_case_of(spelling))
      if step is :waiver(paper, issuer, term)
          and not is_repeat
          and not books.accepts_waiver(place, paper, issuer, term) {
        expect refusal(arguments).starts_with("no such paper is expected then")
      } else {
        @enter(arguments, row)
      }
    }
    :receive(paper, period) => {
      arguments = "receive ann {paper.name} {quoted("ash", spelling)} {period.cell()}"
      if books.account_for(:ann_ash, paper, :ash, period) is some(place) {
        @enter(arguments, Row {
          entered: :step(place, :arrival(paper, :ash, period)),
          spelling,
          is_unassigned: place is :ann_ash,
        })
      } else {
        expect refusal(arguments).starts_with("which account is this {paper.name} for?")
      }
    }
    :add_by_hand(paper, period) => {
      before = read_file("log.csv") else panic("there's a log")
      line = "ann,arrival,{paper.name},,{spelling.write("ash")},{period.cell()},\n"
      write_file("log.csv", before + line)
      @rows.push(Row {
        entered: :step(:ann_ash, :arrival(paper, :ash, period)),
        spelling,
        is_unassigned: true,
      })
    }
    :end_client(who, year) => {
      arguments = "end-client {quoted(who.name, spelling)} {year}"
      if books.last_years.get(who) is some(last) and last != year {
        expect refusal(arguments) == "{who.name}'s last year is already {last}"
      } else {
        @enter(arguments, Row { entered: :departure(who, year), spelling })
      }
    }
    :undo(who, rows_back) => if not @rows.is_empty() {
      @undo(who, @rows.size - 1 - rows_back % @rows.size)
    }
    // Bo has only one account, so a rename to or from it is a respelling.
    :rename(from, to) => @rename(from, if to.who == from.who { to } else { from }, spelling)
    :review(year) => review(books, year)
  }
}

fn Season.undo(edit self, who: Who, at: Int) {
  owner = match @rows[at].entered {
    :step(place, _) => place.who
    :departure(client, _) => client
  }

  arguments = "undo {who.name} {first_row + at}"
  if owner != who {
    expect refusal(arguments) == "row {first_row + at} isn't one of {who.name}'s"
    return
  }

  expect papers(arguments).starts_with("Undid this row") == not @rows[at].is_undone
  @rows[at].is_undone = true
}

fn Season.rename(edit self, from: Place, to: Place, spelling: Spelling) {
  arguments = "rename {from.who.name} {from.account} {quoted(to.account, spelling)}"
  books = @books()
  moved = books.rows_of(from)
  if moved.is_empty() {
    expect refusal(arguments) == "{from.who.name} has no account \"{from.account}\""
    return
  }

  if from != to and model.join_makes_clash(moved, books.rows_of(to)) {
    expect refusal(arguments).contains("that clashes with row")
    return
  }

  if model.why_switch_is_lost(books.rows_of(to), moved) is some(reason) {
    expect refusal(arguments).contains(reason)
    return
  }

  doubts = books.doubts_moved(from, to)
  if not doubts.is_empty() {
    expect refusal(arguments).contains(" {doubts.map(row => "{row}").join(", ")}. First name each")
    return
  }

  name = copy spelling.write(to.account).trim()
  before = read_file("log.csv") else panic("there's a log")
  printed = papers(arguments).lines().map(line => copy line)
  expect printed[0] == "Renamed to {name}:"
  expect printed[2..].map(line => copy line.trim().cut(' ').0) == moved.keys().map(row => "{row}")

  var expected = ""
  for at, line in before.lines() {
    var cells = line.split(',').list()
    if moved.has(at + 1) { cells[3] = name }
    expected.add("{cells.join(",")}\n")
  }

  expect read_file("log.csv") == expected
  for row, step in moved {
    @rows[row - first_row] = Row {
      entered: :step(to, step),
      spelling: @rows[row - first_row].spelling,
      renamed_as: spelling,
    }
  }
}

fn review(books: Books, year: TestYear) {
  status = papers("status {year}")
  expect papers("requests {year}").ends_with(".\n{status}")
  for who in Who.all {
    books.expect_agreement(who, year, Output {
      letter: read_file("requests/{year}/{who.name}.request.txt"),
      checklist: papers("checklist {who.name} {year}"),
      status,
    })
  }
}
