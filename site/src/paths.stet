// The paths side by side, each with its expected cost and the ways that it can end.
import icons { Icon }
import ./money
import ./owner
import ./plans { Branch, Ending, Path, Plan }
import ./report { Card }
import ./words

pub view Paths() {
  <section>
    <h2>"Your paths over {words.years(owner.given.stay)}"</h2>
    <div class="cards" tabindex="-1">
      for card in owner.stated.cards {
        if card.subject is :plan(plan) { <PlanCard card={card} plan={plan}/> }
      }
    </div>
    <p class="muted" id="paths-note">
      "Each figure counts fees, repairs, new machines and electricity, less what you get back when you move."
      if owner.advised.shown.any(plan => plan.branches().any(branch => branch.cost < 0)) {
        " One below zero means that you get back more than you spend."
      }
      if owner.given.tried is some(fault) {
        " A new {words.part_name(fault, owner.sheet)} didn't help, so no other part is suggested without a diagnosis, and any warranty counts as void."
      }
    </p>
  </section>
}

pub view CardFrame(card: Card, children: view()) {
  <article class="panel path {card.tone}" class.best={card.is_best}>
    if card.is_best {
      <span class="ribbon"><Icon name={icons.check}/>"Best bet"</span>
    }
    <h3>{card.title}</h3>
    <strong class="cost">{money.exact(card.cost)}</strong>
    children()
  </article>
}

view PlanCard(card: Card, plan: Plan) {
  <CardFrame card={card}>
    <p class="steps">{steps(plan.path)}</p>
    if plan.path is :try_part(_, _, _) { <WarrantyWarning/> }
    <Branches branches={plan.branches()}/>
    if plan.path is :try_part(fault, _, _) {
      <button class="small" on.click={owner.set_tried(fault)}>
        "I tried it, and it didn't help"
      </button>
    }
  </CardFrame>
}

pub view WarrantyWarning() {
  if owner.given.valid_warranty() != :expired {
    <p class="voids">"Fitting it yourself voids the warranty."</p>
  }
}

pub view Branches(branches: List<Branch>) {
  <div class="bar" aria-hidden="true">
    for branch in branches {
      <span class={ending_tone(branch.ending)} style.flex-grow="{branch.chance}"></span>
    }
  </div>
  <ul>
    for branch in branches {
      <li class={ending_tone(branch.ending)}>
        <span class="toned">"{words.percent(branch.chance)} "</span>
        <span>"{ending_label(branch.ending)} "</span>
        <span class="muted">{money.exact(branch.cost)}</span>
      </li>
    }
  </ul>
}

fn steps(path: Path) -> Text {
  match path {
    :replace => "Buy a new one for {money.short(owner.given.price)}, and call nobody."
    :try_part(_, price, :replace) =>
      "Fit the {money.short(price)} part yourself. If that fails, replace the machine."
    :try_part(_, price, :diagnose) =>
      "Fit the {money.short(price)} part yourself. If that fails, call the technician."
    :diagnose if owner.stated.limit.amount is none =>
      "Pay {money.short(owner.given.fee)}, though no quote would be low enough."
    :diagnose if owner.stated.limit.has_warning => "Pay {money.short(owner.given.fee)}, and take the quote only if it's within that fault's limit."
    :diagnose =>
      "Pay {money.short(owner.given.fee)}, and repair only if the quote is within your limit."
  }
}

table ending_label(ending: Ending) -> Str {
  :fixed_by_owner => "you fix it"
  :repaired       => "it's repaired"
  :replaced       => "it's replaced"
}

table ending_tone(ending: Ending) -> Literal {
  :fixed_by_owner => "tone-part"
  :repaired       => "tone-repair"
  :replaced       => "tone-replace"
}
