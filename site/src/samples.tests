import ./plans { Situation, Suspect }
import ./quote { Fee, Futures }

// Half of the time it's a cheap fault with a $40 part. The limit is $400, so the third fault isn't
// worth repairing.
pub const three_faults = Situation {
  suspects: [
    Suspect { chance: 500, bill: 150_00, full_bill: 150_00, part: 40_00 },
    Suspect { chance: 300, bill: 300_00, full_bill: 300_00, part: none },
    Suspect { chance: 200, bill: 600_00, full_bill: 600_00, part: none },
  ],
  success: 80,
  fee: Fee { amount: 100_00, is_credited: false },
  futures: Futures { keep: 500_00, replace: 900_00 },
}
