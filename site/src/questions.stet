import ./answers { Parting, Reply, Skill, Warranty, max_age, max_stay, max_tariff }
import ./controls { Choices, MoneyField, Slider }
import ./money { max_price }
import ./owner { answer }
import ./verdict { VerdictBar }
import ./words

pub view Questions() {
  <aside class="questions" aria-label="Questions">
    <Symptoms/>
    <MachinePast/>
    <Household/>
    // The key clears a half-typed amount when other answers take its place.
    <Prices key={owner.edition}/>
    <footer>
      <small class="muted">"Your answers stay in this browser."</small>
      <button class="small" on.click={owner.start_over()}>"Start over"</button>
    </footer>
    <VerdictBar/>
  </aside>
}

view Symptoms() {
  <section>
    <h2>"What's it doing?"</h2>
    for i, symptom in owner.sheet.symptoms key i {
      <Choices
        question={symptom.question}
        items={Reply.all}
        selected={owner.given.replies[i]}
        on.select={answer(it => it.replies[i] = value)}
      >
        view label(reply) { {reply.label} }
      </Choices>
    }
  </section>
}

view MachinePast() {
  <section>
    <h2>"What has it been through?"</h2>
    <Slider
      label="Age"
      reading={words.years(owner.given.age)}
      low={0}
      high={max_age}
      number={owner.given.age}
      on.slide={answer(it => it.age = value)}
    />
    <div class="repairs" role="group" aria-label="Repaired before">
      <span>"Repaired before"</span>
      for id, fault in owner.sheet.faults key id {
        <label>
          <input
            type="checkbox"
            checked={owner.given.was_repaired[id]}
            on.change={answer(it => it.was_repaired[id] = checked)}
          />
          {fault.name}
        </label>
      }
    </div>
    <Choices
      question="Warranty still running"
      items={Warranty.all}
      selected={owner.given.warranty}
      on.select={answer(it => it.warranty = value)}
    >
      view label(warranty) { {warranty.label} }
    </Choices>
  </section>
}

view Household() {
  <section>
    <h2>"What about you?"</h2>
    <Slider
      label="You expect to stay"
      reading={words.years(owner.given.stay)}
      low={1}
      high={max_stay}
      number={owner.given.stay}
      on.slide={answer(it => it.stay = value)}
    />
    <Choices
      question="What happens to the machine when you move?"
      items={Parting.all}
      selected={owner.given.parting}
      on.select={answer(it => it.parting = value)}
    >
      view label(parting) { {parting.label} }
    </Choices>
    <Choices
      question="Would you fit a simple part yourself?"
      items={Skill.all}
      selected={owner.given.skill}
      on.select={answer(it => it.skill = value)}
    >
      view label(skill) { {skill.label} }
    </Choices>
    <TriedPart/>
  </section>
}

view TriedPart() {
  <label>
    "A part you've tried in vain"
    <select value={owner.given.tried} on.change={owner.set_tried(value)}>
      <option value="">"None yet"</option>
      for id, fault in owner.sheet.faults key id {
        // Saved answers can name any part.
        if fault.is_easy or owner.given.tried == id { <option value="{id}">{fault.name}</option> }
      }
    </select>
  </label>
}

view Prices() {
  <section>
    <h2>"What do things cost?"</h2>
    <MoneyField
      label="A new one, installed"
      amount={owner.given.price}
      most={max_price}
      on.enter={if value is some(price) { answer(it => it.price = price) }}
    />
    <MoneyField
      label="The fee just to look"
      amount={owner.given.fee}
      most={max_price}
      on.enter={if value is some(fee) { answer(it => it.fee = fee) }}
    />
    <label>
      <input
        type="checkbox"
        role="switch"
        checked={owner.given.is_fee_credited}
        on.change={answer(it => it.is_fee_credited = checked)}
      />
      "The fee is credited toward a repair"
    </label>
    <Slider
      label="Electricity"
      reading="{owner.given.tariff}¢ a kWh"
      low={0}
      high={max_tariff}
      number={owner.given.tariff}
      on.slide={answer(it => it.tariff = value)}
    />
  </section>
}
