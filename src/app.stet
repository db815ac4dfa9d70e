// The state of the interface, and what the coach can do to it. Nothing here draws or uses a port.
import ./form { Form, Problem }
import ./squad { AthleteId, NameTaken, Squad }

pub data App { squad: Squad = Squad.new(), athlete_row: Size = 0, form: Form? = none }

pub fn App.selected_athlete(self) -> AthleteId? { @squad.roll().get(@athlete_row) }

pub fn App.edit_athlete(edit self) {
  id = @selected_athlete() else return
  @form = form.for_athlete(id, @squad.athlete(id))
}

pub fn App.remove_athlete(edit self) { @squad.remove(@selected_athlete() else return) }

// Closes the form if what's in it can be used. If not, it stays open and says why.
pub fn App.submit_form(edit self) {
  filled = @form else return
  @apply(filled) catch e {
    problem = match e {
      Problem(problem) => problem
      NameTaken(taken) => Problem { field: :name, message: "The name {taken.name} is taken." }
    }

    @form = Form { ..filled, problem }
    return
  }

  @form = none
}

fn App.apply(edit self, filled: Form) {
  match filled.subject {
    :new_athlete => @select_athlete(@squad.add(filled.athlete()))
    :athlete(id) => {
      @squad.update(id, filled.athlete())
      @select_athlete(id)
    }
  }
}

fn App.select_athlete(edit self, id: AthleteId) {
  @athlete_row = @squad.roll().find(id) else panic("everyone is on the roll")
}
