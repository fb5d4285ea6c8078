// The sum behind the limit, so that it can be checked by hand.
import fields
import extra/data_table { column }
import ./fitting { Fitting }
import ./lifespan { Lifespan }
import ./money
import ./outlook
import ./owner
import ./words

pub data Entry { item: Text, keep: Text, replace: Text }
pub Entry is fields.Fields

fn entry(item: Str, keep: Int, replace: Int) -> Entry {
  Entry { item, keep: money.exact(keep), replace: money.exact(replace) }
}

live keeping = outlook.ledger(:repair, owner.given, owner.given.stay)
live replacing = outlook.ledger(:replace, owner.given, owner.given.stay)

live limit = owner.stated.limit

live entries: List<Entry> = [
  entry("New machines", @keeping.machines, @replacing.machines),
  entry("Electricity", @keeping.power, @replacing.power),
  entry("Back on moving", -@keeping.resale, -@replacing.resale),
  entry("Total", @keeping.total(), @replacing.total()),
]

pub view Working() {
  live columns = [
    column("item", "Over {words.years(owner.given.stay)}", sortable: false),
    column("keep", "If repaired", sortable: false, numeric: true),
    column("replace", "If replaced", sortable: false, numeric: true),
  ]
  live table = data_table.table(@entries, it => it.item, @columns)

  <section>
    <h2>"Where the limit comes from"</h2>
    <div class="panel working">
      <div class="stack"><Assumptions/><Rival/><Conclusion/></div>
      <data_table.Table
        table={@table}
        label="Costs apart from the repair"
        cards={false}
        class="ledger"
      />
    </div>
  </section>
}

view Assumptions() {
  given = owner.given
  new_lifespans = lifespan.around(lifespan.when_new(given.appliance))

  <p id="life">
    "Repaired, it should last "
    <strong>"about {in_years(outlook.months_left(given))} more years"</strong>
    ", or anywhere from {range_of(outlook.lifespans(given))}."
    " If it dies before you move, you replace it then."
    " A new one lasts about {owner.sheet.life_years} years, or from {range_of(new_lifespans)}."
  </p>
  <p id="power">
    "It runs on " <strong>"{money.short(outlook.yearly_power(given, given.age))} a year"</strong>
    ", and a new one on {money.short(outlook.yearly_power(given, 0))}."
  </p>
}

// The reply that a quote has to beat.
view Rival() {
  part = words.found_part(owner.given)

  <p id="rival">
    if @limit.amount is none {
      <strong>"Replacing beats any quote."</strong>
    } else if @limit.rival is :elsewhere(price) {
      <strong>"The other repairer sets the limit."</strong>
      " That's {money.exact(price)} for the job and {money.exact(@keeping.total())} for the years after, which is no more than replacing"
      if owner.fitting is none { "." } else { " or fitting the {part} yourself." }
    } else if @limit.rival is :fit(fitting) {
      <strong>"Fitting the {part} yourself sets the limit."</strong>
      " It costs {money.exact(fitting.cost)}, which is less than replacing. {fitting_sum(fitting)}"
    } else {
      <strong>"Replacing sets the limit."</strong>
      if owner.fitting is some(fitting) {
        " Fitting the {part} yourself is no cheaper, at {money.exact(fitting.cost)}."
      }
    }
  </p>
}

fn fitting_sum(fitting: Fitting) -> Text {
  risk = money.exact(fitting.cost - fitting.cost_if_cured)
  loss = money.exact(fitting.cost_if_not - fitting.cost_if_cured)
  "That's {money.exact(fitting.part.price)} for the part, {money.exact(@keeping.total())} for the years after, "
    + "and {risk} for a {100 - fitting.success}% risk of paying {loss} more."
}

view Conclusion() {
  saving = @limit.repair_worth

  <p id="saving">
    if @limit.amount is some(highest) {
      match @limit.rival {
        :elsewhere(_) => "So not having to go there saves "
        :fit(_) => "So not having to fit it saves "
        else => "So keeping it saves "
      }
      <strong>{money.exact(saving)}</strong>
      ", which is what a repair is worth."
      if owner.given.is_fee_credited {
        " The {money.short(owner.given.fee)} credit makes that a quote of {money.exact(highest)}."
      }
    } else {
      "So keeping it costs " <strong>"{money.exact(-saving)} more"</strong> ", before any repair."
    }
  </p>
}

fn range_of(lifespans: [Lifespan]) -> Text {
  "{in_years(lifespans[0])} to {in_years(lifespans[lifespans.size - 1])}"
}

fn in_years(months: Int) -> Text { (F64(months) / 12.0).to_fixed(1) }
