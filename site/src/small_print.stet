// The made-up table itself, and what the sums take for granted.
import fields
import extra/data_table { Column, column }
import widgets/dialog
import ./catalog { FaultId, fault_count, symptom_count }
import ./owner

pub data Line { id: FaultId, name: Text, cause: Text, share: Int, part: Int, labor: Int }
pub Line is fields.Fields

live lines = List.filled_by(fault_count, id => {
  fault = owner.sheet.faults[id]
  Line {
    id,
    name: fault.name,
    cause: fault.cause.name,
    share: fault.share,
    part: fault.part,
    labor: fault.labor,
  }
})

live fault_columns: List<Column> = [
  column("name", "Fault"),
  column("cause", "Kind"),
  column("share", "Share, %"),
  column("part", "Part, $"),
  column("labor", "Labor, $"),
]

// A symptom's column is named by its position.
live symptom_columns = List.filled_by(symptom_count, i => {
  column("{i}", owner.sheet.symptoms[i].name, numeric: true, has_data: false)
})

pub view SmallPrint() {
  var is_open = false

  <footer class="row">
    <p class="muted">
      "The faults, odds and prices are made up, so take this as a way to think it through."
    </p>
    <button class="link" on.click={@is_open = true}>"See the table and the assumptions"</button>
    if @is_open {
      <dialog.Dialog class="small-print" aria-label="The made-up table" on.close={@is_open = false}>
        <div class="row">
          <h2>"The made-up {owner.given.appliance.noun}"</h2>
          <button class="end" on.click={@is_open = false}>"Close"</button>
        </div>
        <p>"Under each symptom is how often that fault shows it."</p>
        <FaultTable/>
        <Assumptions/>
      </dialog.Dialog>
    }
  </footer>
}

view FaultTable() {
  live table = data_table.table(@lines, line => line.name, @fault_columns + @symptom_columns)

  <data_table.Table table={@table} label="Faults and their symptoms">
    view cell(line, field) {
      match field.to_int() {
        some(symptom) => "{owner.sheet.faults[line.id].signs[symptom] * 10}%"
        none => "{@table.cell_text(line, field)}"
      }
    }
  </data_table.Table>
}

view Assumptions() {
  <ul>
    <li>
      "The shares are for a six-year-old machine. Wear gets likelier with age, and so do electrics, slowly."
    </li>
    <li>
      "An earlier repair doubles a blockage's odds, and halves any other fault's. Each takes a tenth off the life that's left."
    </li>
    <li>
      "A warranty makes electrics half again as likely, and doesn't cover the fee. Fitting a part yourself voids it."
    </li>
    <li>
      "The right part cures the fault 70% of the time with a video, and 90% if you're handy. Unplug the machine first."
    </li>
    <li>
      "The technician always finds the fault. A credited fee comes off that firm's bill, and is never refunded."
    </li>
    <li>
      "Only one part is tried without a diagnosis. After one, you can fit an easy part that you haven't tried. If that fails, you replace the machine or pay the usual bill in full, plus whatever your part cost over the table's price."
    </li>
    <li>
      "Each year of age takes ten months off its life, down to one year, and adds 4% to its electricity."
    </li>
    <li>
      "Any machine, mended or new, lasts from half to one and a half times as long as expected. When it dies, you buy another."
    </li>
    <li>
      "A machine is worth its unused share of a new one's life. You get all of that by taking it along, and half by selling it."
    </li>
    <li>"Interest, inflation, water, your time and the days without it aren't counted."</li>
  </ul>
}
