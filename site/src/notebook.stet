// The answers for each appliance, so that looking at one doesn't lose those for another.
import json { Json }
import ./answers { Answers }
import ./catalog { Appliance }

pub data Notebook { open: Answers = Answers(:washer), others: List<Answers> = [] }
pub Notebook is Json

pub fn Notebook.turn_to(edit self, appliance: Appliance) {
  if @open.appliance == appliance { return }

  @others.push(@open)
  @open = @others.first_where(it => it.appliance == appliance) else Answers(appliance)
  @others.retain(it => it.appliance != appliance)
}
