import icons { Icon }
import ./catalog { Appliance }
import ./owner

pub view Header() {
  <header>
    <hgroup>
      <h1>"Repair it " <em>"or"</em> " replace it"</h1>
      <p>"Your {owner.given.appliance.noun} has stopped, and a technician charges just to look."</p>
    </hgroup>
    <div class="appliances" role="group" aria-label="Appliance">
      for appliance in Appliance.all {
        <button
          aria-pressed={appliance == owner.given.appliance}
          on.click={owner.turn_to(appliance)}
        >
          <Icon name={icon(appliance)}/>
          {appliance.label}
        </button>
      }
    </div>
  </header>
}

table icon(appliance: Appliance) -> icons.Drawing {
  :washer     => icons.washing_machine
  :dryer      => icons.wind
  :dishwasher => icons.utensils
  :fridge     => icons.refrigerator
}
