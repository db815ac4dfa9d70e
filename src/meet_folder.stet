// The folder that holds one meet's files. No other module reads or writes any.
import io
import system
import ./board { Board }
import ./board_file

pub data CantOpen { message: LogLine }

// Two copies of the program would overwrite each other's changes, so only one may have a folder.
pub fn lock(folder: Path) -> io.Lock {
  {
    io.make_folders(folder)
    io.lock("{folder}/", wait: 0s)
  } catch e {
    if e.reason is :busy {
      fail CantOpen { message: "that meet is open in another window" }
    }

    fail CantOpen { message: "can't use the meet's folder: {e}" }
  }
}

pub fn load_board(folder: Path) -> Board {
  claim never uses files except [files.read]

  // It starts an empty board only if there's no file, and not if the file can't be read.
  claim if succeeds {
    (board_file.decode returned _) or (io.read failed io.Error { reason: :missing, .. })
  }

  bytes = io.read("{folder}/board.json") catch e {
    if e.reason is :missing { return Board.new() }
    fail CantOpen { message: "can't read the board: {e}" }
  }

  board_file.decode(bytes) catch e {
    reason = system.unquoted_line(e.reason)
    fail CantOpen { message: "board.json isn't valid, and was left as it is: {reason}" }
  }
}

pub fn save_board(folder: Path, meet: Board) {
  io.save("{folder}/board.json", board_file.encode(meet))
}

pub fn cards_path(folder: Path) -> Path { "{folder}/team-cards.txt" }

pub fn save_cards(folder: Path, cards: [Text]) { io.save(cards_path(folder), cards.join("\n\n")) }
