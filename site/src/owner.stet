// The page's state: what the owner has answered, and what follows from that.
import storage
import ./advice { advise }
import ./answers { Answers }
import ./catalog { Appliance, FaultId }
import ./undo { UndoList, Undo }
import ./notebook { Notebook }
import ./pricing { fitting_of, situation_of }
import ./report { Report }
import ./words

live notebook = storage.slot("notebook", Notebook {}, on.outside_change: @edition += 1)

// This goes up whenever the answers are replaced all at once, here or by another tab.
pub var edition = 0

pub var undos = UndoList()

pub live given = @notebook.value.open
pub live sheet = @given.appliance.sheet()
pub live situation = situation_of(@given)
pub live advised = advise(@situation)
pub live fitting = fitting_of(@given)
pub live stated = Report(@given)

pub fn answer(change: pure fn(edit Answers)) { @notebook.change(it => change(edit it.open)) }

pub fn turn_to(appliance: Appliance) {
  @notebook.change(it => it.turn_to(appliance))
  @edition += 1
}

pub fn start_over() {
  change_with_undo(Answers(@given.appliance), "The {@given.appliance.noun}'s answers were cleared.")
}

// Only the prices that go with the finding change, so anything else that's half-typed can stay.
pub fn set_finding(finding: FaultId?) {
  before = @notebook.change(it => {
    unchanged = it.open
    it.open.set_finding(finding)
    unchanged
  })

  lost = words.cleared(before, @given) else return
  @undos.record(before, @given, "The finding changed. {lost}")
}

// Naming the part that the technician found is one more way to say that fitting it didn't help.
pub fn set_tried(part: FaultId?) {
  if part is not none and part == @given.known_fault() {
    give_up_fitting()
  } else {
    answer(it => it.tried = part)
  }
}

pub fn give_up_fitting() {
  after = @given.after_failed_fitting()
  change_with_undo(after, words.failed_fitting(@given, after))
}

fn change_with_undo(changed: Answers, notice: Text) {
  replaced = swap_in(changed)
  if replaced != changed { @undos.record(replaced, changed, notice) }
}

pub fn bring_back(undo: Undo) {
  replaced = swap_in(undo.answers)
  @undos.bring_back(undo, replaced)
}

pub fn forget(undo: Undo) { @undos.forget(undo) }

fn swap_in(answers: Answers) -> Answers {
  @edition += 1
  @notebook.change(it => it.swap_in(answers))
}
