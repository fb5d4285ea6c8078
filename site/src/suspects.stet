// The faults, with their odds and what each would cost to have repaired.
import fields
import extra/data_table { column }
import ./catalog { FaultId, fault_count }
import ./cutaway { Cutaway }
import ./money { Cents }
import ./owner
import ./quote { Choice }
import ./report
import ./words

pub data Line { id: FaultId, name: Text, chance: Int, bill: Int, limit: Cents?, choice: Text }
pub Line is fields.Fields

live rows = report.fault_rows(owner.given)

live lines = List.filled_by(fault_count, id => {
  suspect = owner.situation.suspects[id]
  Line {
    id,
    name: owner.sheet.faults[id].name,
    chance: suspect.chance,
    bill: suspect.usual_bill,
    limit: @rows[id].limit,
    choice: label(@rows[id].reply),
  }
})

pub view Suspects() {
  live columns = [
    column("name", "Fault"),
    column("chance", "Odds"),
    column("bill", "Usual bill"),
    column("limit", "Limit"),
    column("choice", "If so"),
  ]
  live table = data_table.table(@lines, line => line.name, @columns, default_sort: "-chance")

  <section>
    <h2>"What's probably wrong"</h2>
    <div class="panel suspects">
      <div class="blueprint"><Cutaway/></div>
      <data_table.Table table={@table} label="Likely faults" cards={false} class="odds">
        view cell(line, field) { <Cell line={line} field={field}/> }
      </data_table.Table>
    </div>
  </section>
}

view Cell(line: Line, field: Str) {
  match field {
    "name" => {
      <span class="letter" aria-hidden="true">{words.letter(line.id)}</span>
      <span class="fault">{line.name}</span>
    }
    "chance" => {
      <span class="track"><span style.width="{F64(line.chance) / 10.0}%"></span></span>
      <strong class="chance">
        if line.chance == 0 and owner.given.known_fault() is not none {
          "0%"
        } else {
          {words.percent(line.chance)}
        }
      </strong>
    }
    "bill" => <span class="bill">
      if line.bill == 0 { "Covered" } else { {money.short(line.bill)} }
    </span>
    "limit" => <span class="limit">{line.limit.map(cents => money.exact(cents)) else "None"}</span>
    else => <span class="toned {words.choice_tone(@rows[line.id].reply)}">{line.choice}</span>
  }
}

fn label(choice: Choice) -> Text {
  match choice {
    :repair => "Repair"
    :replace => "Replace"
    :fit(_) => "Fit it yourself"
    :elsewhere(_) => "Other repairer"
  }
}
