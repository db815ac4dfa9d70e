// The state of the interface, and what the coach can do to it. Nothing here draws or uses a port.
part app_teams

import ./board { Board, LimitTooLow }
import ./fill
import ./form { Field, Form, Problem }
import ./lineup { Leg, Lineup, stages }
import ./moves { Move }
import ./notice { Notice }
import ./obstacle { Refused }
import ./race { Race, Spot, team_name }
import ./refusal
import ./squad { AthleteId, NameTaken, Pair }

pub table Screen | key: Char | title: Str {
  squad          | '1'       | "Squad"
  exchanges      | '2'       | "Exchanges"
  teams          | '3'       | "Teams"
}

// What's open above the screen, and takes its keys. `delete_race` asks about the race at the
// cursor.
pub type Dialog = form(Form) | help | delete_race

// Where the keys should go once a form has been submitted.
pub type Focus = field(Field) | teams | as_before

// The board before a change, and where the coach was when they made it.
pub data Checkpoint { board: Frozen<Board>, screen: Screen, athlete_row: Size, cursor: Cursor }

pub data App {
  board: Board = Board.new(),
  history: List<Checkpoint> = [],
  screen: Screen = :squad,
  // The selected athlete, who is the giver on the screen of exchanges.
  athlete_row: Size = 0,
  receiver_row: Size = 0,
  cursor: Cursor = Cursor {},
  reserve_row: Size = 0,
  // The leg whose runner has been picked up, to be put down on another.
  held: Spot? = none,
  dialog: Dialog? = none,
  // This stays until the next key.
  notice: Notice? = none,
}

pub fn App.new(take meet: Board) -> App {
  App { screen: if meet.races.is_empty() { :squad } else { :teams }, board: meet }
}

pub fn App.tell(edit self, take text: Text) { @notice = :message(text) }

pub fn App.warn(edit self, take text: Text) { @notice = :warning(text) }

// Every change to the board goes through here. One that fails changes nothing.
fn App.change<E>(edit self, step: fn(edit Board) fails E) {
  var next = copy @board
  step(edit next)
  @held = none
  if next == @board { return }
  board = Frozen.of(replace(edit @board, next))
  @history.push(Checkpoint { board, screen: @screen, athlete_row: @athlete_row, cursor: @cursor })
  @settle_cursor()
}

// Goes back to where the change was made, so that the coach sees what has been undone.
pub fn App.undo(edit self) {
  earlier = @history.pop() else return @tell("There's nothing to undo.")
  @board = earlier.board.value
  @open(earlier.screen)
  (@athlete_row, @cursor) = (earlier.athlete_row, earlier.cursor)
  @tell("Undone.")
}

pub fn App.open(edit self, screen: Screen) { (@screen, @held) = (screen, none) }

pub fn App.close_dialog(edit self) { @dialog = none }

pub fn App.selected_athlete(self) -> AthleteId? { @board.squad.roll().get(@athlete_row) }

pub fn App.open_athlete_form(edit self) {
  id = @selected_athlete() else return
  @dialog = :form(form.for_athlete(id, @board.squad.athlete(id)))
}

pub fn App.remove_athlete(edit self) {
  id = @selected_athlete() else return
  @tell("Deleted {@board.squad.athlete(id).name}. Press u to undo.")
  @change((edit next) => next.remove_athlete(id))
}

pub fn App.open_exchange_form(edit self, pair: Pair) {
  @dialog = :form(form.for_exchange(@board.squad, pair))
}

// Closes the form if what's in it can be used. If not, it stays open and says why.
pub fn App.submit_form(edit self) -> Focus {
  some(:form(filled)) = copy @dialog else return :as_before
  focus = @apply(filled) catch e {
    problem = match e {
      Problem(problem) => problem
      NameTaken(taken) => Problem { field: :name, message: "The name {taken.name} is taken." }
      LimitTooLow(low) => Problem {
        field: :event_limit,
        message: "With relays, that makes {low.events.with_noun("event", "events")}. Free a leg first.",
      }
      Refused(refused) if filled.subject is :race_copy(_) => refusal.of_copy(refused)
      Refused(refused) => refusal.of_edit(refused)
    }

    @dialog = :form(Form { ..filled, problem })
    return :field(problem.field)
  }

  @close_dialog()
  focus
}

fn App.apply(edit self, filled: Form) -> Focus {
  match filled.subject {
    :new_athlete => {
      @change((edit next) => { _ = next.add_athlete(filled.athlete()) })
      @select_athlete(filled.name())
    }
    :athlete(id) => {
      @change((edit next) => next.update_athlete(id, filled.athlete()))
      @select_athlete(filled.name())
    }
    :exchange(pair) => @change((edit next) => next.set_zone_time(pair, filled.zone_time()))
    :new_race => {
      @change((edit next) => next.add_race(filled.name(), filled.category()))
      @cursor = Cursor { race_at: @board.races.size - 1 }
    }
    :race(race_at) =>
      @change((edit next) => next.update_race(race_at, filled.name(), filled.category()))
    :race_copy(race_at) => {
      @change((edit next) => next.copy_race(race_at, filled.name(), filled.category()))
      @cursor = Cursor { race_at: race_at + 1 }
      return :teams  // The form may have been opened from the reserves.
    }
  }

  :as_before
}

fn App.select_athlete(edit self, name: Str) {
  id = @board.squad.find(name) else panic("that name was just entered")
  @athlete_row = @board.squad.roll().find(id) else panic("everyone is on the roll")
}
