// Drives the whole program on a simulated machine, for the tests that run main.
import extra/tui
import server/scenarios { HostProcess, becomes_true, read_file, start_command }
import ./board_file
import ./driver { save_form }

pub const leave_full_screen = "\x1b[?1049l"
pub const add_ann = "aAnn\r12.5{save_form}"

pub fn screen(program: HostProcess) -> Text {
  var pane = tui.Pane.new(80, 24, 0)
  _ = pane.push(program.terminal_output().bytes)
  pane.frame(0).text()
}

// Types the keys, and waits for the screen to show the text.
pub fn press(program: HostProcess, keys: Str, expected: Str) {
  program.type_text(keys)
  expect becomes_true(2s, () => screen(program).contains(expected))
}

pub fn launch(folder: Str = "") -> HostProcess {
  program = start_command(folder, has_terminal: true)
  press(program, "", "Relay Legs")
  program
}

// Types the keys, and gives the program time to end.
pub fn finish(program: HostProcess, keys: Str) {
  program.type_text(keys)
  _ = program.wait_for_exit(3s)
}

pub fn saved_names(folder: Str = "meet") -> List<Text> {
  text = read_file("{folder}/board.json") else return []
  board_file.decode(text).squad.athletes.map((_, runner) => "{runner.name}")
}
