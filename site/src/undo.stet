// The changes that can be undone, and the answers that each Undo would bring back.
import ./answers { Answers }
import ./catalog { Appliance }

pub type Change = started_over | new_finding | failed_fitting

// A new finding needs an Undo only if it drops a price, since the list itself can take it back.
fn is_worth_an_undo(change: Change, before: Answers, after: Answers) -> Bool {
  match change {
    :started_over | :failed_fitting => before != after
    :new_finding => (before.part_price, before.other_price) != (after.part_price, after.other_price)
  }
}

// A notice tells of the change that put its answers aside. Once an Undo has overtaken that, it says
// whether she now has earlier or newer answers than those.
pub type Notice = change(Change) | went_back | went_forward

pub data Undo {
  answers: Answers,
  // Of two sets of answers for one appliance, the newer has the higher version.
  version: Int,
  // What the change left in their place. That alone isn't worth an Undo of its own.
  left: Answers,
  notice: Notice,
}

pub type UndoList {
  pub readonly standing: List<Undo> = [],
  // The version of the answers that each appliance has now.
  versions: Map<Appliance, Int> = Map(),
  latest: Int = 0,
}

pub fn UndoList.new() -> UndoList { UndoList {} }

pub fn UndoList.record(edit self, change: Change, before: Answers, after: Answers) {
  if not is_worth_an_undo(change, before, after) { return }

  version = @versions.get(before.appliance) else 0
  @standing.push(Undo { answers: before, version, left: after, notice: :change(change) })
  @latest += 1
  @versions[before.appliance] = @latest
}

// Its notice has run out, or was dismissed.
pub fn UndoList.forget(edit self, undo: Undo) { @standing.retain(it => it != undo) }

// The taken Undo's answers have just taken the place of `replaced`.
pub fn UndoList.bring_back(edit self, taken: Undo, replaced: Answers) {
  // An Undo loses no other, and any answers that she gave meanwhile get one of their own.
  claim every undo in old @standing {
    undo.answers == taken.answers or @standing.any(it => it.answers == undo.answers)
  }

  claim replaced == taken.left
    or replaced == taken.answers
    or @standing.any(it => it.answers == replaced)

  // She's told that earlier answers replaced newer ones just where an Undo would bring newer back.
  claim every undo in @standing {
    if undo.answers.appliance == taken.answers.appliance {
      (undo.notice == :went_back) == (undo.version > taken.version)
    }
  }

  appliance = taken.answers.appliance
  var kept = @standing.filter(it => it.answers != taken.answers)
  if replaced != taken.left and replaced != taken.answers {
    version = @versions.get(appliance) else 0
    kept.push(Undo { answers: replaced, version, left: taken.left, notice: :went_forward })
  }

  @standing = kept.map(undo => Undo { ..undo, notice: notice_after(undo, taken) })
  @versions[appliance] = taken.version
}

fn notice_after(undo: Undo, taken: Undo) -> Notice {
  if undo.answers.appliance != taken.answers.appliance { return undo.notice }
  if undo.version > taken.version { return :went_back }
  if undo.notice == :went_back { :went_forward } else { undo.notice }
}
