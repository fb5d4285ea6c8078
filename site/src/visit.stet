// What shows once the fee has been paid: the finding, the prices and a card for each reply.
import ./controls { MoneyField }
import ./fitting { Fitting }
import ./money { Cents }
import ./owner
import ./paths { Branches, CardFrame, WarrantyWarning }
import ./plans
import ./quote { Fee }
import ./verdict { Verdict }
import ./words

pub view QuoteVerdict() {
  <Verdict>
    <Finding/>
    // The keys clear half-typed prices when other answers take their place, or another fault is
    // named.
    <PartPrice key={(owner.edition, owner.given.finding)}/>
    <MoneyField
      key={owner.edition}
      label="The quote, after any warranty"
      amount={owner.given.quote}
      most={money.max_cents}
      is_optional={true}
      on.enter={owner.answer(it => it.quote = value)}
    />
    if owner.given.quote is some(quoted) and owner.stated.limit.amount is some(limit) {
      <p id="gap"><strong>{gap(quoted, limit)}</strong></p>
    }
    <MoneyField
      key={(owner.edition, owner.given.finding)}
      label="Another repairer's price"
      amount={owner.given.other_price}
      most={money.max_cents}
      is_optional={true}
      on.enter={owner.answer(it => it.other_price = value)}
    />
    <UsualBill/>
    <p id="sunk">{fee_remark(owner.situation.fee)}</p>
  </Verdict>
}

view Finding() {
  <label class="finding">
    "What did the technician find?"
    <select value={owner.given.finding} on.change={owner.set_finding(value)}>
      <option value="">"Not sure, or something else"</option>
      for id, fault in owner.sheet.faults key id { <option value="{id}">{fault.name}</option> }
    </select>
  </label>
}

view PartPrice() {
  fitting = owner.fitting else return

  <MoneyField
    label="The part, if you buy it yourself"
    amount={owner.given.part_price}
    until_typed={fitting.part.price}
    most={money.max_price}
    on.enter={owner.answer(it => it.part_price = value)}
  />
}

view UsualBill() {
  found = owner.given.known_fault() else return
  quoted = owner.given.quote else return
  bill = owner.situation.suspects[found].usual_bill

  <p id="usual">
    if quoted == bill { "The quote is just" } else { "The quote is {distance(quoted, bill)}" }
    " the usual bill for the {words.part_name(found, owner.sheet)}, which is {money.short(bill)}"
    if owner.given.valid_warranty() == :expired { "." } else { " under your warranty." }
  </p>
}

pub view QuoteChoices() {
  quoted = owner.given.quote else return
  (fee, futures) = (owner.situation.fee, owner.situation.futures)

  <section>
    <h2>"From here on, over {words.years(owner.given.stay)}"</h2>
    <div class="cards">
      for card in owner.stated.cards {
        :choice(choice) = card.subject else continue
        <CardFrame card={card}>
          match choice {
            :repair => <p class="muted">
              "That's {money.exact(fee.left_to_pay(quoted))} still to pay, and {money.exact(futures.keep)} for the years after."
            </p>
            :replace => <p class="muted">
              "That's a {money.short(owner.given.price)} machine and the years after, less what you get back."
            </p>
            :fit(fitting) => <FittingSteps fitting={fitting}/>
            :elsewhere(price) => <p class="muted">
              "That's {money.exact(price)} to pay, and {money.exact(futures.keep)} for the years after."
              if fee.is_credited {
                " The {money.short(fee.amount)} credit doesn't come off this bill."
              }
            </p>
          }
        </CardFrame>
      }
    </div>
  </section>
}

view FittingSteps(fitting: Fitting) {
  bill = money.short(fitting.part.later_bill)

  <p class="steps muted">
    "Fit the {money.short(fitting.part.price)} part yourself. If that fails, "
    if fitting.fallback == :replace {
      "replace the machine."
    } else if fitting.part.is_later_bill_usual {
      "pay the usual {bill} bill, with no warranty or credit."
    } else {
      "pay a bill of {bill}, with no warranty or credit."
    }
  </p>
  <WarrantyWarning/>
  <Branches branches={plans.fitting_branches(fitting)}/>
  <button class="small" on.click={owner.give_up_fitting()}>
    "I fitted it, and it didn't help"
  </button>
}

fn gap(quoted: Cents, limit: Cents) -> Text {
  if quoted == limit {
    winner = if owner.given.other_price is none { "repair" } else { "quote" }
    return "That's exactly your limit. A tie goes to the {winner}."
  }

  "That's {distance(quoted, limit)} your limit."
}

fn distance(quoted: Cents, mark: Cents) -> Text {
  side = if quoted < mark { "under" } else { "over" }
  "{money.exact((quoted - mark).abs())} {side}"
}

fn fee_remark(fee: Fee) -> Text {
  paid = "The {money.short(fee.amount)} you paid"
  if fee.is_credited {
    "{paid} counts only because it comes off the bill, so give the quote before it does."
  } else {
    "{paid} is gone whatever you do, so it's no reason to repair."
  }
}
