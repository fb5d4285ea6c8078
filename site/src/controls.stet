// The kinds of question that the page asks.
import page
import ./money { Cents }

// A row of radio buttons, drawn as one switch.
pub view Choices<T: Equal + Owned + Copy>(
  question: Str,
  items: [T],
  selected: T,
  label: view(T),
  on.select: T,
) {
  var group = page.uuid()

  <div class="choices" role="radiogroup" aria-label={question}>
    <span>{question}</span>
    <div class="options">
      for i, item in items key i {
        <label>
          <input
            type="radio"
            name="choices-{@group}"
            checked={item == selected}
            on.change={on.select(item)}
          />
          label(item)
        </label>
      }
    </div>
  </div>
}

// What a finger on a slider is doing.
type Finger = lifted | landed | dragging(from: Int) | scrolling

// A browser moves the knob to a finger as it lands, before it knows whether the finger is there to
// scroll. So only a drag counts, and it's taken back if the browser then turns it into a scroll.
pub view Slider(label: Str, reading: Str, low: Int, high: Int, number: Int, on.slide: Int) {
  var finger = Finger.lifted

  fn yield_to_scroll() {
    if @finger is :dragging(from) and from != number { on.slide(from) }
    if @finger != :lifted { @finger = :scrolling }
  }

  <label class="slider">
    <span>{label}</span>
    <strong>{reading}</strong>
    <input
      type="range"
      aria-label={label}
      aria-valuetext={reading}
      min={low}
      max={high}
      value={number}
      on.input={if @finger is :lifted | :dragging(_) { on.slide(value) }}
      on.touchstart={@finger = :landed}
      on.touchmove={if @finger == :landed { @finger = :dragging(number) }}
      on.pointercancel={yield_to_scroll()}
      on.touchend={@finger = :lifted}
      on.touchcancel={@finger = :lifted}
    />
  </label>
}

// `on.enter` gets each amount as it's typed. While the text isn't one, an optional field sends
// none. Any other goes back to what it had before the edit, so that a typo's first digits don't
// count. `until_typed` stands in for a missing amount, and is never sent as if she had typed it.
pub view MoneyField(
  label: Str,
  amount: Cents?,
  most: Cents,
  until_typed: Cents? = none,
  is_optional: Bool = false,
  on.enter: Cents?,
) {
  // This is what's being typed. It stays if it's wrong, so that it can be corrected.
  var draft: Text? = none
  var before_edit: Cents? = none
  live is_wrong =
    @draft is some(draft) and read(draft, most) is none and not (is_optional and draft.is_blank())
  live used = if amount is none { until_typed } else { amount }
  live settled = @used.map(cents => money.short(cents).replace("$", "")) else ""

  fn enter(typed: Str) {
    if @draft is none and not is_optional { @before_edit = amount }
    @draft = typed
    on.enter(if read(typed, most) is some(cents) { cents } else { @before_edit })
  }

  <div class="money">
    <label>
      <span>{label}</span>
      <span class="input">
        <span aria-hidden="true">"$"</span>
        <input
          inputmode="decimal"
          autocomplete="off"
          aria-label={label}
          aria-invalid={@is_wrong}
          value={@draft else @settled}
          on.input={enter(value)}
          on.blur={if not @is_wrong { @draft = none }}
        />
      </span>
    </label>
    if @is_wrong {
      <small class="danger" role="alert">
        "Type an amount such as 89.50, up to {money.exact(most)}."
        if @used is some(cents) { " Still using {money.short(cents)}." }
      </small>
    }
  </div>
}

fn read(typed: Str, most: Cents) -> Cents? {
  cents = try money.parse(typed)
  if cents <= most { cents } else { none }
}
