// relay-legs [FOLDER]
//
// A sprint coach's board for placing runners in relay teams.
import cli
import io
import screen_io { ScreenIo }
import terminal
import extra/term_ui as ui
import ./app { App }
import ./board_file
import ./cards
import ./meet_folder
import ./saving { Saver, save_delay }
import ./view

// A board that can't be read is never overwritten.
claim before meet_folder.save_board(_, _, _) { meet_folder.load_board returned _ }

claim never uses files except [
  meet_folder.lock,
  meet_folder.load_board,
  meet_folder.save_board,
  meet_folder.save_cards,
]

// Places runners in relay teams. The meet is saved in FOLDER, or in ./meet if none is given.
data Options { folder: cli.File? }

Options is cli.Cli { folder as "FOLDER" }

// How long the program has to finish after a signal such as SIGTERM.
const time_to_stop = 5s

type State { app: App, saver: Saver }

fn autosave(folder: Path, edit state: State) {
  if state.saver.needs_save(state.app.board) and ui.every("save", save_delay) {
    state.saver.save(folder, state.app.board)
  }
}

fn save_cards(folder: Path, edit state: App) {
  // It always saves, and what it saves is this board's cards.
  claim meet_folder.save_cards called
  claim before meet_folder.save_cards(_, saved) { saved == cards.all_cards(old state.board) }

  written = cards.all_cards(state.board)
  meet_folder.save_cards(folder, written) catch e {
    return state.warn(saving.Failure.new(e).on_screen("team-cards.txt"))
  }

  if written.is_empty() {
    return state.warn("No team has a runner yet, so there are no cards.")
  }

  count = written.size.with_noun("team card", "team cards")
  state.tell("Saved {count} in {meet_folder.cards_path(folder).display()}")
}

// Takes over the terminal, runs the view until it ends, and then puts the terminal back.
fn run_on_screen(folder: Path, edit state: State) -> ui.Ending {
  options = ui.Options { uses_mouse: false }
  (ending, received) = terminal.full_screen(time_to_stop, screen => with ScreenIo = screen.io() {
    ui.run(edit state, options, (edit draft, edit provider) => with ui.View = edit provider {
      request = view.show(edit draft.app, draft.saver.problem())
      if request == :save_cards { save_cards(folder, edit draft.app) }
      autosave(folder, edit draft)
    })
  })

  // If a signal stopped the program, it exits by that signal once main has returned.
  if received is some(signal) { Signals.exit_with_signal(signal) }
  ending
}

fn run(folder: Path) -> u8 {
  _lock = meet_folder.lock(folder)
  (meet, own_text) = meet_folder.load_board(folder)
  var state = State { app: App.new(meet), saver: Saver.new(meet, own_text) }
  code: u8 = match run_on_screen(folder, edit state) {
    :quit => 0
    :interrupted => 130  // as a shell reports Ctrl-C
  } catch e {
    io.report(1, "relay-legs: can't use the terminal: {e}")
  }

  if state.saver.needs_save(state.app.board) { state.saver.save(folder, state.app.board) }
  failure = state.saver.failure() else return code
  Console.print(board_file.encode(state.app.board))
  io.report(1, "relay-legs: can't save the board, so it's printed above: {failure.at_exit()}")
}

pub fn main() -> u8 {
  options = cli.read<Options>("relay-legs") catch e { return cli.report(e) }
  folder: Path = options.folder?.path() else "meet"
  run(folder) catch e { io.report(1, "relay-legs: {e.message}") }
}
