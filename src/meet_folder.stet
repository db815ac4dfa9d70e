// The folder that holds one meet's files. No other module reads or writes any.
import file_changes { Snapshot }
import io
import system
import ./board { Board }
import ./board_file

pub data CantOpen { message: LogLine }

// The text that this window last read from board.json or saved there, which is all that it may
// replace. These are Frozen since the state is copied for every key.
pub type OwnText {
  latest: Frozen<List<u8>>? = none,
  // The text of a save that failed, until it's known whether that reached the file.
  in_doubt: Frozen<List<u8>>? = none,
}

spec fn is_own(text: [u8], own: OwnText) -> Bool {
  (own.latest is some(latest) and latest.value == text)
    or (own.in_doubt is some(doubted) and doubted.value == text)
}

// Two copies of the program would overwrite each other's changes, so only one may have a folder.
pub fn lock(folder: Path) -> io.Lock {
  {
    io.make_folders(folder)
    io.lock("{folder}/", wait: 0s)
  } catch e {
    if e.reason is :busy {
      fail CantOpen { message: "that meet is open in another window" }
    }

    fail CantOpen { message: "can't use the meet's folder: {e}" }
  }
}

fn board_path(folder: Path) -> Path { "{folder}/board.json" }

pub fn load_board(folder: Path) -> (Board, OwnText) {
  claim never uses files except [files.read]

  // It starts an empty board only if there's no file, and not if the file can't be read.
  claim if succeeds {
    (board_file.decode returned _) or (io.read failed io.Error { reason: :missing, .. })
  }

  // The window's own text is just what it read.
  claim if succeeds {
    result.1.in_doubt is none
      and if result.1.latest is some(text) {
        any io.read returned read { read == text.value }
      } else {
        io.read failed _
      }
  }

  bytes = io.read(board_path(folder)) catch e {
    if e.reason is :missing { return (Board.new(), OwnText {}) }
    fail CantOpen { message: "can't read the board: {e}" }
  }

  meet = board_file.decode(bytes) catch e {
    reason = system.unquoted_line(e.reason)
    fail CantOpen { message: "board.json isn't valid, and was left as it is: {reason}" }
  }

  (meet, OwnText { latest: Frozen.of(bytes) })
}

// Fails with `changed` if the file is there, and holds any text but this window's own.
pub fn save_board(folder: Path, edit own: OwnText, meet: Board) {
  claim never uses files except [file_changes.snapshot, Snapshot.replace_if_unchanged]

  // **Nobody else's board.** It writes only on the condition that the file is still missing, or
  // still holds this window's own text.
  claim before Snapshot.replace_if_unchanged(expected, _, _) {
    if expected.bytes is some(held) { is_own(held, old own) }
  }

  // A text becomes the window's own only by being written, and never by being found in the file.
  claim every text: List<u8> {
    if is_own(text, own) {
      is_own(text, old own)
        or (any Snapshot.replace_if_unchanged(_, _, written) returned _ { written == text })
        or (any Snapshot.replace_if_unchanged(_, _, written) failed { written == text })
    }
  }

  // Once a save has worked, no older text is the window's own.
  claim if succeeds {
    own.in_doubt is none
      and any Snapshot.replace_if_unchanged(_, _, written) returned _ {
        own.latest is some(text) and written == text.value
      }
  }

  found = look_at_board(folder, edit own)
  if found.bytes is some(held) and held != own.latest?.value {
    fail io.error(board_path(folder), :changed)
  }

  text = Frozen.of(board_file.encode(meet).into_bytes())
  found.replace_if_unchanged(board_path(folder), text.value) catch e {
    // It may have replaced the file first. If the disk won't say now, the next save finds out.
    own.in_doubt = text
    _ = look_at_board(folder, edit own) catch _ {}
    fail e
  }

  own.latest = text
}

// Reads the file, which also settles any doubt about the last save.
fn look_at_board(folder: Path, edit own: OwnText) -> Snapshot {
  found = file_changes.snapshot(board_path(folder))
  if own.in_doubt.take() is some(text) and found.bytes == text.value { own.latest = text }
  found
}

pub fn cards_path(folder: Path) -> Path { "{folder}/team-cards.txt" }

pub fn save_cards(folder: Path, cards: [Text]) { io.save(cards_path(folder), cards.join("\n\n")) }
