// The file that a game is saved in. The host may move, remove or replace it, or its folder, while
// the referee runs, and another game may then have its name.
import io

const file_name = "game.json"

pub data Displaced {}

pub Displaced is Shown {
  fn text(self) -> LogLine { "the saved game has been moved, removed or replaced" }
}

pub type GameFile {
  path: Path,
  folder: io.Folder,  // stays the one that was opened, whatever `path` comes to name
  _lock: io.Lock,
  pub readonly contents: List<u8>,  // as this referee last read or saved them
  attempt: List<u8>?,               // what a save that failed may have left there instead
}

// Fails with `exists` if the folder already has a game.
pub fn GameFile.create(folder: Path, contents: [u8]) {
  io.make_folders(folder)
  io.save_new("{folder}/{file_name}", contents)
}

// Fails with `busy` if another referee has this game open.
pub fn GameFile.open(take path: Path) -> GameFile {
  claim if succeeds {
    result.attempt is none and any io.Folder.read(_, name, _) returned found {
      name == file_name and found == result.contents
    }
  }

  folder = io.Folder.open_to_edit(path)
  lock = folder.lock(wait: 0s)
  GameFile { path, contents: folder.read(file_name), folder, _lock: lock, attempt: none }
}

// Fails unless the folder still has the name that it was opened by.
pub fn GameFile.check_in_place(self) {
  named = io.stat(@path) else fail Displaced {}
  opened = @folder.stat() else fail Displaced {}
  if not named.is_same_file(opened) { fail Displaced {} }
}

pub fn GameFile.save(edit self, contents: [u8]) {
  // Nothing is saved over but what this referee itself read or wrote.
  claim before io.Folder.save(_, name, _, _, _) {
    last io.Folder.read(_, read_name, _) returned found
      and read_name == name
      and (found == old @contents or found == old @attempt)
  }

  // Nor does another game come to pass for this one, even if the save fails.
  claim @contents == contents or @contents == old @contents or @contents == old @attempt
  claim @attempt is none or @attempt == contents or @attempt == old @attempt

  claim if succeeds {
    @contents == contents and any io.Folder.save(_, name, saved, _, durable) returned _ {
      name == file_name and saved == contents and durable
    }
  }

  found = @folder.read(file_name) catch io.Error { reason: :missing, .. } { fail Displaced {} }
  if found != @contents and found != @attempt { fail Displaced {} }
  (@contents, @attempt) = (found, copy contents)
  @folder.save(file_name, contents)
  @contents = @attempt.take() else panic("it has just been set")
}
