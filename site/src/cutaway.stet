// A blueprint of the machine, on which each fault glows with an area in proportion to its odds.
import ./catalog { Appliance, fault_count }
import ./odds
import ./owner
import ./words

const largest_radius = 62.0

// Where each fault is in its drawing.
fn spots(appliance: Appliance) -> [(Int, Int); fault_count] {
  match appliance {
    :washer => [(192, 262), (199, 160), (78, 212), (88, 262), (120, 52), (130, 160)]
  }
}

pub view Cutaway() {
  appliance = owner.given.appliance

  <svg viewBox="0 0 260 320" role="img" aria-label="Where each fault is in the {appliance.noun}">
    <g class="lines">
      match appliance {
        :washer => <Washer/>
      }
    </g>
    for id, (x, y) in spots(appliance) key id {
      share = F64(owner.situation.suspects[id].chance) / F64(odds.certain)
      <circle class="glow" cx={x} cy={y} r={(largest_radius * share.sqrt()).round()}/>
    }
    for id, (x, y) in spots(appliance) key id {
      <circle class="pin" cx={x} cy={y} r="8"/>
      <text x={x} y={y + 4}>{words.letter(id)}</text>
    }
  </svg>
}

view Washer() {
  <rect class="body" x="30" y="28" width="200" height="264" rx="12"/>
  <path d="M30 76H230M48 292v8h20v-8M192 292v8h20v-8"/>
  <rect x="42" y="42" width="40" height="20" rx="3"/>
  <rect x="94" y="40" width="70" height="24" rx="3"/>
  <circle cx="198" cy="52" r="14"/>
  <path d="M198 52l7-8M140 48h16M140 56h10"/>
  <circle class="body" cx="130" cy="160" r="66"/>
  <circle cx="130" cy="160" r="52"/>
  <path class="body" d="M82 180q12-10 24 0t24 0t24 0t24 0a52 52 0 0 1-96 0z"/>
  <rect x="190" y="144" width="20" height="32" rx="5"/>
  <g class="inside">
    <circle cx="130" cy="160" r="36"/>
    <circle cx="130" cy="160" r="15"/>
    <path d="M98 144L62 256M156 185L80 268"/>
    <rect x="58" y="246" width="58" height="32" rx="8"/>
    <circle cx="192" cy="262" r="16"/>
    <path d="M146 225v22q0 15 15 15h15M208 262h22q14 0 14-14V120q0-12 10-12"/>
  </g>
}
