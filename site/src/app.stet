import widgets/tabs
import ./header { Header }
import ./notices { Notices }
import ./owner
import ./paths { Paths }
import ./questions { Questions }
import ./small_print { SmallPrint }
import ./suspects { Suspects }
import ./timeline { Timeline }
import ./verdict { BestBet }
import ./visit { QuoteChoices, QuoteVerdict }
import ./what_if { WhatIf }
import ./working { Working }

view Page() {
  <div class="page">
    <Header/>
    <Questions/>
    <Findings/>
    <Notices/>
  </div>
}

view Findings() {
  <main>
    <tabs.Tabs
      id="stage"
      aria-label="Stage"
      items={[false, true]}
      selected={owner.given.is_fee_paid}
      on.select={owner.answer(it => it.is_fee_paid = value)}
    >
      view label(is_paid) {
        if is_paid { "I've paid for a diagnosis" } else { "Nobody has looked yet" }
      }
    </tabs.Tabs>
    <tabs.Panel id="stage" class="findings">
      if owner.given.is_fee_paid {
        <QuoteVerdict/>
        <QuoteChoices/>
        <Suspects/>
      } else {
        <BestBet/>
        <Suspects/>
        <Paths/>
        <div class="charts"><Timeline/><WhatIf/></div>
      }
      <Working/>
      <SmallPrint/>
    </tabs.Panel>
  </main>
}
