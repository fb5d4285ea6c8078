// When a machine may die, and how many new ones it takes to see out a stay.
import ./answers { max_stay }
import ./catalog { Appliance }
import ./money { divide_rounded }

pub const lifespan_count = 11

// A part of the stay.
pub type Months = Int where 0 <= it <= max_stay * 12

// The months that a machine may last, which is half as much again as any sheet allows.
const max_lifespan = 360
pub type Lifespan = Int where 0 <= it <= max_lifespan

// A new machine lasts five years at least.
pub const max_machines = 4

// Each machine in a row splits the chances eleven ways, so in these units nothing is rounded.
pub const whole = lifespan_count.pow(max_machines)

// What to expect from buying a machine, and another whenever it dies: how many are bought, and how
// many months the last has left at the end. Both are times `whole`.
pub data Succession {
  machines: Int where whole <= it <= max_machines * whole,
  unused_months: Int where 0 <= it <= max_lifespan * whole,
}

// Nobody knows when a machine will die, mended or new, so costs are averaged over eleven lifespans.
// They run from half of the expected one to one and a half times it.
pub fn around(expected: Int) -> List<Lifespan> {
  List.filled_by(lifespan_count, step => divide_rounded(expected * (5 + step), 10))
}

pub fn when_new(appliance: Appliance) -> Int { appliance.sheet().life_years * 12 }

pub fn succession(appliance: Appliance, months: Months) -> Succession {
  successions[Int(appliance)][months]
}

// The map of what-ifs needs thousands of these for each answer, so they're worked out in the build.
const successions = Appliance.all.map(appliance => by_months(around(when_new(appliance))))

type ByMonths = List<Succession> where it.size == max_stay * 12 + 1

fn by_months(lifespans: [Lifespan]) -> ByMonths {
  var found = List<Succession>()
  for months in 0..=max_stay * 12 {
    var successors = 0, unused_months = 0
    for life in lifespans {
      if life >= months {
        unused_months += (life - months) * whole
      } else {
        successors += found[months - life].machines
        unused_months += found[months - life].unused_months
      }
    }

    found.push(Succession {
      machines: whole + successors / lifespan_count,
      unused_months: unused_months / lifespan_count,
    })
  }

  found
}
