// The firm's folder. This is the only module that touches files.
import io
import ./clients { Id }
import ./log { Log }
import ./periods { Year }
import ./requests
import ./rows { Outcome }
import ./rules { Rules }

// Leaves alone any file that's already there, so it's safe to run again.
pub fn create(folder: Path) {
  claim never uses files except [io.make_folders, io.save_new]

  io.make_folders(folder)
  save_unless_present("{folder}/rules.txt", rules.starter)
  save_unless_present(log_path(folder), rows.empty_file())
}

fn save_unless_present(path: Path, text: Str) {
  io.save_new(path, text) catch io.Error { reason: :exists, .. } {}
}

fn log_path(folder: Path) -> Path { "{folder}/log.csv" }

fn read_rules(folder: Path) -> Rules { rules.parse(io.read_text("{folder}/rules.txt")) }

pub fn log_text(folder: Path) -> Text { io.read_text(log_path(folder)) }

pub fn read(folder: Path) -> Log { Log(read_rules(folder), rows.parse(log_text(folder))) }

// Replaces the log with what `change` makes of it, while other runs wait. Returns its message.
pub fn change_log<E>(folder: Path, change: pure fn(Rules, Str) -> Outcome fails E) -> Text {
  // Only io.update takes turns with other runs, and leaves the old log or the new after a crash.
  claim never uses files except [files.read, io.update]
  claim if succeeds { io.update returned _ }

  firm = read_rules(folder)
  path = log_path(folder)
  var message = ""
  io.update(path, contents => {
    bytes = contents else fail io.error(path, :missing)
    outcome = change(firm, bytes.utf8() else fail io.error(path, :not_utf8))
    message = outcome.message
    outcome.text.into_bytes()
  })

  message
}

const request_suffix = ".request.txt"

// Makes requests/YEAR hold a letter for each client who's due one, and for nobody else.
// Returns the log that they were written from, and how many there are.
pub fn write_requests(folder: Path, year: Year) -> (Log, Int) {
  claim never uses files except [
    files.read,
    io.lock,
    io.make_folders,
    io.sync_tree,
    replace_letters,
  ]

  // The letters are those of the log as it was just read, and of the year that was asked for.
  claim before replace_letters(_, _, letters) {
    last read returned book and identical(letters, requests.letters(book, year))
  }

  claim if succeeds { replace_letters returned _ }

  // A file that staff saved under a name of their own is never removed.
  claim before remove_letter(_, id) { last read returned book and book.has_used(id) }

  // The log is read under this lock, so that a slow run can't replace a later run's letters.
  claim before read(_) { io.lock returned _ }

  _lock = io.lock("{folder}/")
  book = read(folder)
  letters = requests.letters(book, year)

  outbox: Path = "{folder}/requests/{year}"
  io.make_folders(outbox)
  replace_letters(outbox, book, letters)
  io.sync_tree(outbox)
  (book, letters.size)
}

fn replace_letters(outbox: Path, book: Log, letters: Map<Id, Text>) {
  claim never uses files except [files.read, save_letter, remove_letter]

  // Each letter is saved under its own client's id, and no other is.
  claim before save_letter(_, id, text) { letters.get(id) == text }
  claim if succeeds {
    every id, _ in letters { save_letter(id: id) returned _ }
  }

  // The letters that are removed are exactly those of the clients who no longer get one.
  claim before remove_letter(_, id) { book.has_used(id) and not letters.has(id) }
  claim if succeeds {
    any io.list_names(_) returned names {
      every name in names {
        if name.strip_suffix(request_suffix) is some(id)
            and book.has_used(id)
            and not letters.has(id) {
          remove_letter(id: id) returned _
        }
      }
    }
  }

  found = io.list_names(outbox)
  for at, name in found {
    invariant every done in found[..at] {
      if done.strip_suffix(request_suffix) is some(id)
          and book.has_used(id)
          and not letters.has(id) {
        remove_letter(id: id) returned _
      }
    }

    if name.strip_suffix(request_suffix) is some(id) and book.has_used(id) and not letters.has(id) {
      remove_letter(outbox, id)
    }
  }

  for id, text in letters { save_letter(outbox, id, text) }
}

fn save_letter(outbox: Path, id: Id, text: Str) {
  io.save("{outbox}/{id}{request_suffix}", text, durable: false)
}

fn remove_letter(outbox: Path, id: Str) {
  io.remove("{outbox}/{id}{request_suffix}", durable: false)
}
