// The answers for each appliance, so that looking at one doesn't lose those for another.
import json { Json }
import ./answers { Answers }
import ./catalog { Appliance }

pub data Notebook { open: Answers = Answers(:washer), others: List<Answers> = [] }
pub Notebook is Json

pub fn Notebook.answers_for(self, appliance: Appliance) -> Answers {
  if @open.appliance == appliance { return @open }
  @others.first_where(it => it.appliance == appliance) else Answers(appliance)
}

pub fn Notebook.turn_to(edit self, appliance: Appliance) {
  claim @open.appliance == appliance
  claim every other: Appliance { @answers_for(other) == old @answers_for(other) }

  if @open.appliance == appliance { return }

  wanted = @answers_for(appliance)
  @others.retain(it => it.appliance != appliance)
  @others.insert(0, replace(edit @open, wanted))
}

// Opens these answers in place of their appliance's, and hands those back.
pub fn Notebook.swap_in(edit self, answers: Answers) -> Answers {
  claim @open == answers and result == old @answers_for(answers.appliance)
  claim every other: Appliance {
    other == answers.appliance or @answers_for(other) == old @answers_for(other)
  }

  @turn_to(answers.appliance)
  replace(edit @open, answers)
}
