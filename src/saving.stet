// What this window knows of board.json, and the words for a save that failed.
import io
import ./board { Board }
import ./meet_folder { OwnText }

// How soon a change is saved, and how often a save that failed is tried again.
pub const save_delay = 200ms

// Neither field says what the file holds now, since it can be changed elsewhere at any time. Only a
// save looks at it.
pub type Saver {
  // This decides whether a save is needed, and whether NOT SAVED shows.
  latest: Outcome,
  // This decides whether a save may replace what it finds in the file.
  own_text: OwnText,
}

// The board that was last read or saved, or else why the last save failed.
type Outcome = saved(Board) | failed(Failure)

pub type Failure = changed_elsewhere | disk(io.Error)

// Starts from the board that was just read.
pub fn Saver.new(take meet: Board, take own_text: OwnText) -> Saver {
  Saver { latest: :saved(meet), own_text }
}

pub fn Saver.needs_save(self, meet: Board) -> Bool {
  match @latest {
    :saved(saved) => saved != meet
    // That save may have reached the file, so even a board that has been undone needs another.
    :failed(_) => true
  }
}

pub fn Saver.save(edit self, folder: Path, meet: Board) {
  meet_folder.save_board(folder, edit @own_text, meet) catch e {
    @latest = :failed(Failure.new(e))
    return
  }

  @latest = :saved(meet)
}

pub fn Saver.failure(self) -> Failure? {
  if @latest is :failed(failure) { failure } else { none }
}

// Says why the board isn't saved. Unlike a notice, this stays until it is.
pub fn Saver.problem(self) -> Text? { @failure()?.on_screen("board.json") }

pub fn Failure.new(take cause: io.Error) -> Failure {
  if cause.reason is :changed { :changed_elsewhere } else { :disk(cause) }
}

// This leaves out the folder, since a long one would push the reason out of the window.
pub fn Failure.on_screen(self, file: Str) -> Text {
  match self {
    :changed_elsewhere => "Can't save: {file} was changed elsewhere, and is left as it is."
    :disk(cause) => "Can't save {io.Error { ..cause, path: file }.unquoted()}"
  }
}

pub fn Failure.at_exit(self) -> LogLine {
  match self {
    :changed_elsewhere => "board.json was changed elsewhere"
    :disk(cause) => "{cause}"
  }
}
