// The teacher's folder: its path, and the lock that keeps a second copy of the program out of it.
import io
import system { Setting }
import ./failure { Failure }

// Turns my-steps/. into my-steps. In a Path, /./ is a marker that restricts what may follow it.
pub fn without_dots(written: Setting) -> Path {
  names = written.split_settings("/")
  var folder = names[0]
  for name in names[1..] {
    if name != "." { folder = "{folder}/{name}" }
  }

  if folder.is_empty() { "{folder}/" } else { "{folder}" }
}

// Makes the folder if it's new.
pub fn lock_folder(folder: Path) -> io.Lock {
  io.make_folders(folder)
  io.lock("{folder}/", 0s) catch io.Error { reason: :busy, .. } {
    fail Failure { message: "that folder is already open in another window" }
  }
}
