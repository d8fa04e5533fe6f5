// The firm's folder. This is the only module that touches files.
import io
import ./rules

// Leaves alone any file that's already there, so it's safe to run again.
pub fn create(folder: Path) {
  io.make_folders(folder)
  save_unless_present("{folder}/rules.txt", rules.starter)
}

fn save_unless_present(path: Path, text: Str) {
  io.save_new(path, text) catch io.Error { reason: :exists, .. } {}
}
