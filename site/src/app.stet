import ./owner
import ./paths { Paths }
import ./questions { Questions }
import ./suspects { Suspects }
import ./verdict { BestBet }

view Page() {
  <div class="page">
    <header>
      <hgroup>
        <h1>"Repair it " <em>"or"</em> " replace it"</h1>
        <p>
          "Your {owner.given.appliance.noun} has stopped, and a technician charges just to look."
        </p>
      </hgroup>
    </header>
    <Questions/>
    <main>
      <BestBet/>
      <Suspects/>
      <Paths/>
    </main>
  </div>
}
