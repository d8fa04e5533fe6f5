// The firm's folder. This is the only module that touches files.
import io
import ./entries { Outcome }
import ./log { Log }
import ./periods { Year }
import ./requests
import ./rows
import ./rules { Rules }

// Leaves alone any file that's already there, so it's safe to run again.
pub fn create(folder: Path) {
  io.make_folders(folder)
  save_unless_present("{folder}/rules.txt", rules.starter)
  save_unless_present(log_path(folder), rows.empty_file())
}

fn save_unless_present(path: Path, text: Str) {
  io.save_new(path, text) catch io.Error { reason: :exists, .. } {}
}

fn log_path(folder: Path) -> Path { "{folder}/log.csv" }

fn read_rules(folder: Path) -> Rules { rules.parse(io.read_text("{folder}/rules.txt")) }

pub fn log_text(folder: Path) -> Text { io.read_text(log_path(folder)) }

pub fn read(folder: Path) -> Log { Log(read_rules(folder), rows.parse(log_text(folder))) }

// Replaces the log with what `change` makes of it, while other runs wait. Returns its message.
pub fn change_log<E>(folder: Path, change: pure fn(Rules, Str) -> Outcome fails E) -> Text {
  firm = read_rules(folder)
  path = log_path(folder)
  var message = ""
  io.update(path, contents => {
    bytes = contents else fail io.error(path, :missing)
    outcome = change(firm, bytes.utf8() else fail io.error(path, :not_utf8))
    message = outcome.message
    outcome.text.into_bytes()
  })

  message
}

const request_suffix = ".request.txt"

// Makes requests/YEAR hold a letter for each client who owes something, and for nobody else.
// Returns the log that they were written from, and how many there are.
pub fn write_requests(folder: Path, year: Year) -> (Log, Int) {
  // The log is read under this lock, so that a slow run can't replace a later run's letters.
  _lock = io.lock("{folder}/")
  book = read(folder)
  letters = requests.letters(book, year)

  outbox: Path = "{folder}/requests/{year}"
  io.make_folders(outbox)
  for name in io.list_names(outbox) {
    if name.strip_suffix(request_suffix) is some(id) and not letters.has(id) {
      io.remove("{outbox}/{name}", durable: false)
    }
  }

  for id, text in letters {
    io.save("{outbox}/{id}{request_suffix}", text, durable: false)
  }

  io.sync_tree(outbox)
  (book, letters.size)
}
