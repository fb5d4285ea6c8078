import ./fitting { OwnPart }
import ./money { Cents, Price }
import ./outlook { Futures }
import ./quote { Fee }
import ./situation { Situation, Suspect }

// Half of the time it's a cheap fault with a $40 part. The limit is $400, so the third fault isn't
// worth repairing.
pub const three_faults = Situation {
  suspects: [
    Suspect { chance: 500, usual_bill: 150_00, bill_without_warranty: 150_00, price_to_try: 40_00 },
    Suspect { chance: 300, usual_bill: 300_00, bill_without_warranty: 300_00, price_to_try: none },
    Suspect { chance: 200, usual_bill: 600_00, bill_without_warranty: 600_00, price_to_try: none },
  ],
  success: 80,
  fee: Fee { amount: 100_00, is_credited: false },
  futures: Futures { keep: 500_00, replace: 900_00 },
}

pub fn own_part(price: Price, later_bill: Cents) -> OwnPart {
  OwnPart { price, later_bill, is_later_bill_usual: true }
}
