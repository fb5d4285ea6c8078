// The answers that an Undo can still bring back, and what the notice of each has to say.
import ./answers { Answers }
import ./catalog { Appliance }

// A notice tells of the change that put its answers aside. Once an Undo has overtaken that, it says
// whether she now has earlier or newer answers than those.
pub type Notice = change(Text) | went_back | went_forward

pub data Offer {
  answers: Answers,
  // Of two sets of answers for one appliance, the newer has the higher version.
  version: Int,
  // What the change left in their place. That alone isn't worth an Undo of its own.
  left: Answers,
  notice: Notice,
}

pub type History {
  pub readonly offers: List<Offer> = [],
  // The version of the answers that each appliance has now.
  versions: Map<Appliance, Int> = Map(),
  latest: Int = 0,
}

pub fn History.new() -> History { History {} }

pub fn History.record(edit self, before: Answers, after: Answers, notice: Text) {
  version = @versions.get(before.appliance) else 0
  @offers.push(Offer { answers: before, version, left: after, notice: :change(notice) })
  @latest += 1
  @versions[before.appliance] = @latest
}

// The offer's notice has run out, or was dismissed.
pub fn History.forget(edit self, offer: Offer) { @offers.retain(it => it != offer) }

// The offer's answers have just taken the place of `replaced`.
pub fn History.undo(edit self, taken: Offer, replaced: Answers) {
  // An Undo loses no other, and any answers that she gave meanwhile get one of their own.
  claim every offer in old @offers {
    offer.answers == taken.answers or @offers.any(it => it.answers == offer.answers)
  }

  claim replaced == taken.left
    or replaced == taken.answers
    or @offers.any(it => it.answers == replaced)

  // She's told that earlier answers replaced newer ones just where an Undo would bring newer back.
  claim every offer in @offers {
    if offer.answers.appliance == taken.answers.appliance {
      (offer.notice == :went_back) == (offer.version > taken.version)
    }
  }

  appliance = taken.answers.appliance
  var standing = @offers.filter(it => it.answers != taken.answers)
  if replaced != taken.left and replaced != taken.answers {
    version = @versions.get(appliance) else 0
    standing.push(Offer { answers: replaced, version, left: taken.left, notice: :went_forward })
  }

  @offers = standing.map(offer => Offer { ..offer, notice: notice_after(offer, taken) })
  @versions[appliance] = taken.version
}

fn notice_after(offer: Offer, taken: Offer) -> Notice {
  if offer.answers.appliance != taken.answers.appliance { return offer.notice }
  if offer.version > taken.version { return :went_back }
  if offer.notice == :went_back { :went_forward } else { offer.notice }
}
