// A chart of what each path is expected to have cost, year by year.
import ./controls { Slider }
import ./money
import ./owner
import ./spending { Axis }
import ./words

live totals = owner.advised.shown.map(plan => spending.running_totals(plan, owner.given))
live axis = Axis.around(@totals.flat_map(it => it))

// Moving out has a column of its own, after the last year's.
live last_column = owner.given.stay + 1

pub view Timeline() {
  // The slider's column, or none for the last, whatever the stay. The pointer's goes before it.
  var chosen: Int? = none
  var pointed_at: Int? = none
  live column = min(@pointed_at else @chosen else @last_column, @last_column)

  fn choose(slid_to: Int) {
    @chosen = if slid_to < @last_column { slid_to } else { none }
    @pointed_at = none
  }

  <section>
    <h2>"When the money goes"</h2>
    <figure class="panel timeline">
      <div
        class="plot"
        on.pointermove={@pointed_at = column_at(event.x / event.width)}
        on.pointerleave={@pointed_at = none}
      >
        <Scales/>
        <Lines/>
        for i, plan in owner.advised.shown key i {
          <span
            class="dot {words.tone(plan.path)}"
            style.left="{across(@column)}%"
            style.top="{@axis.depth(@totals[i][@column])}%"
          ></span>
        }
      </div>
      <Slider
        label="Read the chart at"
        reading={moment(@column)}
        low={0}
        high={@last_column}
        number={@column}
        on.slide={choose(value)}
      />
      <Readout column={@column}/>
    </figure>
  </section>
}

view Scales() {
  for tick in @axis.ticks() {
    <span class="y-label" style.top="{@axis.depth(tick)}%">{money.short(tick)}</span>
  }
  <span class="x-label" style.left="0%">"Now"</span>
  for year in 1..@last_column {
    // A long stay has room for only some of its years.
    if @last_column <= 7 or (year % 3 == 0 and across(year) <= 85.0) {
      <span class="x-label" style.left="{across(year)}%">"{year}y"</span>
    }
  }
  <span class="x-label" style.left="100%">"Move"</span>
}

view Lines() {
  <svg
    viewBox="0 0 100 100"
    preserveAspectRatio="none"
    role="img"
    aria-label="Expected spending on each path, by year"
  >
    for tick in @axis.ticks() { <path class="rule" d="M0 {@axis.depth(tick)}H100"/> }
    for i, plan in owner.advised.shown key i {
      <g class={words.tone(plan.path)}>
        <polyline class="years" points={points(@totals[i], 0, @last_column - 1)}/>
        <polyline class="moving" points={points(@totals[i], @last_column - 1, @last_column)}/>
      </g>
    }
  </svg>
}

view Readout(column: Int) {
  <figcaption>
    <p class="muted">
      if column == 0 {
        "Expected spending right away"
      } else if column < @last_column {
        "Expected spending after {words.years(column)}"
      } else {
        "Expected cost in the end, after what you get back"
      }
    </p>
    <ul class="legend">
      for i, plan in owner.advised.shown key i {
        <li class={words.tone(plan.path)}>
          "{words.title(plan.path, owner.sheet)} "
          <strong>{money.exact(@totals[i][column])}</strong>
        </li>
      }
    </ul>
  </figcaption>
}

fn moment(column: Int) -> Text {
  if column == 0 { "Now" } else if column < @last_column { words.years(column) } else { "The move" }
}

fn column_at(fraction: F64) -> Int {
  (fraction * F64(@last_column)).round().to_int_clamped(0, @last_column)
}

fn across(column: Int) -> F64 { F64(column * 100) / F64(@last_column) }

fn points(amounts: [Int], first: Int, last: Int) -> Text {
  var pairs = List<Text>()
  for column in first..=last {
    pairs.push("{across(column).to_fixed(2)},{@axis.depth(amounts[column]).to_fixed(2)}")
  }

  pairs.join(" ")
}
