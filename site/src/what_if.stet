// A map of the best bet at every age and length of stay, with the other answers as they are.
import ./advice { advise }
import ./answers { Age, Answers, Stay, max_age, max_stay }
import ./owner
import ./plans { Path }
import ./pricing { situation_of }
import ./words

// The map doesn't depend on these two answers, so their sliders needn't make it be worked out
// again.
live other_answers = Answers { ..owner.given, age: 0, stay: 1 }

live best_paths = List.filled_by(max_stay, row => {
  List.filled_by(max_age + 1, age => best_path(Answers { ..@other_answers, age, stay: row + 1 }))
})

fn best_path(given: Answers) -> Path { advise(situation_of(given)).best.path }

pub view WhatIf() {
  <section>
    <h2>"What would change the advice"</h2>
    <figure class="panel what-if">
      <div class="plot">
        <Squares/>
        for stay in [1, 5, 10, 15, 20] {
          <span class="y-label" style.top="{down(stay)}%">"{stay}"</span>
        }
        for age in 0..=max_age by 5 {
          <span class="x-label" style.left="{across(age)}%">"{age}"</span>
        }
        <span class="y-title">"Years you stay"</span>
        <span class="x-title">"Its age"</span>
        <span
          class="dot you"
          style.left="{across(owner.given.age)}%"
          style.top="{down(owner.given.stay)}%"
        ></span>
      </div>
      <figcaption>
        <p class="muted">"The dot is you, and a click moves it. For your stay:"</p>
        <Stretches/>
      </figcaption>
    </figure>
  </section>
}

// A click is only a shortcut for the two sliders, which also work from the keyboard.
view Squares() {
  <svg
    viewBox="0 0 {max_age + 1} {max_stay}"
    preserveAspectRatio="none"
    role="img"
    aria-label="The best bet by age and length of stay"
  >
    for row, paths in @best_paths key row {
      for age, path in paths key age {
        <rect
          role="presentation"
          class={words.tone(path)}
          x={age}
          y={max_stay - 1 - row}
          width="1"
          height="1"
          on.click={move_to(age, row + 1)}
        />
      }
    }
  </svg>
}

// The owner's own row of the map, in words.
view Stretches() {
  paths = @best_paths[owner.given.stay - 1]
  titles = paths.map(path => words.title(path, owner.sheet))

  <ul class="legend">
    for first, title in titles key first {
      if first > 0 and titles[first - 1] == title { continue }
      length = titles[first..].find_where(other => other != title)
      <li class={words.tone(paths[first])}>"{title} " <strong>{ages(first, length)}</strong></li>
    }
  </ul>
}

fn ages(first: Int, length: Int?) -> Text {
  match length {
    none => if first == 0 { "at any age" } else { "from age {first}" }
    some(1) => "at age {first}"
    some(count) => "at ages {first} to {first + count - 1}"
  }
}

fn move_to(age: Age, stay: Stay) { owner.answer(it => (it.age, it.stay) = (age, stay)) }

// These give the middle of a square, as a percentage of the map.
fn across(age: Int) -> F64 { (F64(age) + 0.5) * 100.0 / F64(max_age + 1) }
fn down(stay: Int) -> F64 { (F64(max_stay - stay) + 0.5) * 100.0 / F64(max_stay) }
