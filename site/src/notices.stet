// A notice for each Undo that still stands, and all that a notice can say.
import widgets/toasts
import ./answers { Answers }
import ./owner
import ./undo { Undo }
import ./words

pub view Notices() {
  // The key puts up a new toast whenever a notice has to say something else.
  for undo in owner.undos.standing key (undo.answers.appliance, undo.version, wording(undo)) {
    <Toast undo={undo}/>
  }
  <toasts.ToastList/>
}

view Toast(undo: Undo) {
  task show {
    is_pressed = await toasts.show_with_button(wording(undo), "Undo")
    if is_pressed { owner.bring_back(undo) } else { owner.forget(undo) }
  }
}

fn wording(undo: Undo) -> Text {
  (before, after) = (undo.answers, undo.left)
  noun = before.appliance.noun
  match undo.notice {
    :change(:started_over) => "The {noun}'s answers were cleared."
    :change(:new_finding) => with_losses("The finding changed.", before, after)
    :change(:failed_fitting) => with_losses(now_tried(before, after), before, after)
    :went_back => "The {noun}'s earlier answers replaced the newer ones."
    :went_forward => "The {noun}'s newer answers are back."
  }
}

fn now_tried(before: Answers, after: Answers) -> Text {
  is_voided = before.valid_warranty() != after.valid_warranty()
  warranty = if is_voided { ", so the warranty is void" } else { "" }
  "The {words.found_part(after)} now counts as tried{warranty}."
}

// Follows the news of a change with a sentence that names what it took away, if it took anything.
fn with_losses(news: Str, before: Answers, after: Answers) -> Text {
  var lost = List<Text>()
  if before.quote != after.quote { lost.push("the quote") }
  if before.is_fee_credited != after.is_fee_credited {
    lost.push(if lost.is_empty() { "the fee's credit" } else { "its credit" })
  }

  if before.part_price != after.part_price { lost.push("the part's price") }
  if before.other_price != after.other_price { lost.push("the other repairer's price") }

  last = lost.pop() else return news
  listed = if lost.is_empty() { "{last} was" } else { "{lost.join(", ")} and {last} were" }
  "{news} {listed[..1].upper_ascii()}{listed[1..]} cleared."
}
