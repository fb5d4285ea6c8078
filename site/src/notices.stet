// A notice with an Undo for each set of answers that can still be brought back.
import widgets/toasts
import ./history { Offer }
import ./owner

pub view Notices() {
  // The key puts up a new toast whenever a notice has to say something else.
  for offer in owner.undoable.offers key (offer.answers.appliance, offer.version, wording(offer)) {
    <Notice offer={offer}/>
  }
  <toasts.ToastList/>
}

view Notice(offer: Offer) {
  task show {
    is_pressed = await toasts.show_with_button(wording(offer), "Undo")
    if is_pressed { owner.undo(offer) } else { owner.forget(offer) }
  }
}

fn wording(offer: Offer) -> Text {
  noun = offer.answers.appliance.noun
  match offer.notice {
    :change(text) => text
    :went_back => "The {noun}'s earlier answers replaced the newer ones."
    :went_forward => "The {noun}'s newer answers are back."
  }
}
