// A blueprint of the machine, on which each fault glows with an area in proportion to its odds.
import ./catalog { Appliance, fault_count }
import ./odds
import ./owner
import ./words

const largest_radius = 62.0

// Where each fault is in its drawing.
fn spots(appliance: Appliance) -> [(Int, Int); fault_count] {
  match appliance {
    :washer => [(192, 262), (199, 160), (78, 212), (88, 262), (120, 52), (130, 160)]
    :dryer => [(232, 258), (200, 222), (60, 112), (130, 232), (80, 264), (178, 52)]
    :dishwasher => [(186, 268), (130, 226), (44, 150), (196, 236), (104, 268), (186, 48)]
    :fridge => [(108, 280), (60, 180), (160, 128), (120, 58), (176, 34), (166, 280)]
  }
}

pub view Cutaway() {
  appliance = owner.given.appliance

  <svg viewBox="0 0 260 320" role="img" aria-label="Where each fault is in the {appliance.noun}">
    <g class="lines">
      match appliance {
        :washer => <Washer/>
        :dryer => <Dryer/>
        :dishwasher => <Dishwasher/>
        :fridge => <Fridge/>
      }
    </g>
    for id, (x, y) in spots(appliance) key id {
      share = F64(owner.situation.suspects[id].chance) / F64(odds.certain)
      <circle class="glow" cx={x} cy={y} r={(largest_radius * share.sqrt()).round()}/>
    }
    for id, (x, y) in spots(appliance) key id {
      <circle class="pin" cx={x} cy={y} r="8"/>
      <text x={x} y={y + 4}>{words.letter(id)}</text>
    }
  </svg>
}

view Washer() {
  <rect class="body" x="30" y="28" width="200" height="264" rx="12"/>
  <path d="M30 76H230M48 292v8h20v-8M192 292v8h20v-8"/>
  <rect x="42" y="42" width="40" height="20" rx="3"/>
  <rect x="94" y="40" width="70" height="24" rx="3"/>
  <circle cx="198" cy="52" r="14"/>
  <path d="M198 52l7-8M140 48h16M140 56h10"/>
  <circle class="body" cx="130" cy="160" r="66"/>
  <circle cx="130" cy="160" r="52"/>
  <path class="body" d="M82 180q12-10 24 0t24 0t24 0t24 0a52 52 0 0 1-96 0z"/>
  <rect x="190" y="144" width="20" height="32" rx="5"/>
  <g class="inside">
    <circle cx="130" cy="160" r="36"/>
    <circle cx="130" cy="160" r="15"/>
    <path d="M98 144L62 256M156 185L80 268"/>
    <rect x="58" y="246" width="58" height="32" rx="8"/>
    <circle cx="192" cy="262" r="16"/>
    <path d="M146 225v22q0 15 15 15h15M208 262h22q14 0 14-14V120q0-12 10-12"/>
  </g>
}

view Dryer() {
  <rect class="body" x="30" y="28" width="200" height="264" rx="12"/>
  <path d="M30 76H230M48 292v8h20v-8M192 292v8h20v-8"/>
  <circle cx="62" cy="52" r="14"/>
  <path d="M62 52l-7-8M92 52h8M108 52h8"/>
  <rect x="140" y="40" width="76" height="24" rx="3"/>
  <rect class="body" x="78" y="108" width="104" height="100" rx="30"/>
  <path d="M172 146v24M110 182q-10-12 0-24t0-24M130 182q-10-12 0-24t0-24M150 182q-10-12 0-24t0-24"/>
  <path d="M230 246h26M230 270h26M243 246v24M250 246v24"/>
  <g class="inside">
    <circle cx="130" cy="158" r="68"/>
    <circle cx="104" cy="230" r="9"/>
    <circle cx="156" cy="230" r="9"/>
    <path d="M44 90h24l-24 10h24l-24 10h22l-22 10h18l-18 10h14"/>
    <rect x="52" y="248" width="56" height="32" rx="8"/>
    <path d="M108 264h62M230 246h-48a12 12 0 0 0 0 24h48M200 230v16"/>
  </g>
}

view Dishwasher() {
  <rect class="body" x="30" y="28" width="200" height="264" rx="8"/>
  <path d="M18 20H242M30 68H230M30 250H230M48 292v8h20v-8M192 292v8h20v-8M46 48h8M62 48h8"/>
  <rect x="88" y="42" width="56" height="12" rx="6"/>
  <rect x="158" y="38" width="58" height="20" rx="3"/>
  <path d="M56 116v18H204v-18M56 190v20H204v-20"/>
  for x in 70..=170 by 25 { <path class="body" d="M{x} 134l3-34h14l3 34"/> }
  for x in 80..=180 by 20 { <ellipse class="body" cx={x} cy="182" rx="7" ry="28"/> }
  <rect x="82" y="222" width="96" height="8" rx="4"/>
  <g class="inside">
    <rect x="44" y="80" width="172" height="164" rx="10"/>
    <rect x="78" y="256" width="52" height="26" rx="8"/>
    <circle cx="186" cy="268" r="13"/>
    <path d="M56 237H204M130 268h43M199 268h31q14 0 14-14V150q0-12 10-12"/>
  </g>
}

view Fridge() {
  <rect class="body" x="50" y="14" width="160" height="288" rx="14"/>
  <path d="M50 104H210M50 260H210M64 302v6h18v-6M178 302v6h18v-6"/>
  <rect x="70" y="52" width="7" height="38" rx="3"/>
  <rect x="70" y="120" width="7" height="44" rx="3"/>
  <rect x="154" y="24" width="44" height="20" rx="3"/>
  <path d="M88 196H186M88 242H186"/>
  <path class="body" d="M100 196v-28l5-9v-9h8v9l5 9v28M130 196v-22h20v22M104 242v-12l38-12v24"/>
  <circle class="body" cx="166" cy="232" r="10"/>
  <g class="inside">
    <rect x="60" y="112" width="140" height="140" rx="8"/>
    <circle cx="120" cy="58" r="22"/>
    <path d="M104 42l32 32M136 42l-32 32M140 90h40l-20 12v36q0 10 10 10h22V266M120 280h22"/>
    <rect x="96" y="271" width="24" height="18" rx="3"/>
    <rect x="142" y="266" width="48" height="30" rx="14"/>
  </g>
}
