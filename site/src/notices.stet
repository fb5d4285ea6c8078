// A notice with an Undo for each set of answers that can still be brought back.
import widgets/toasts
import ./undo { Undo }
import ./owner

pub view Notices() {
  // The key puts up a new toast whenever a notice has to say something else.
  for undo in owner.undos.standing key (undo.answers.appliance, undo.version, wording(undo)) {
    <Notice undo={undo}/>
  }
  <toasts.ToastList/>
}

view Notice(undo: Undo) {
  task show {
    is_pressed = await toasts.show_with_button(wording(undo), "Undo")
    if is_pressed { owner.bring_back(undo) } else { owner.forget(undo) }
  }
}

fn wording(undo: Undo) -> Text {
  noun = undo.answers.appliance.noun
  match undo.notice {
    :change(text) => text
    :went_back => "The {noun}'s earlier answers replaced the newer ones."
    :went_forward => "The {noun}'s newer answers are back."
  }
}
