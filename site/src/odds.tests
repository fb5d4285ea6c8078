// A washer's faults are its pump, lock, belt, motor, board and bearings.
const washer = Answers(:washer)

test "with nothing known about a six-year-old machine, the odds are the sheet's shares" {
  expect chances(washer) == [220, 140, 120, 160, 200, 160]
}

test "a symptom shifts the odds one way, and its absence the other" {
  var answers = copy washer
  answers.replies[0] = :yes

  // These are 198, 28, 24, 32, 80 and 16, out of 378.
  expect chances(answers) == [524, 74, 63, 85, 212, 42]

  answers.replies[0] = :no

  // These are 22, 112, 96, 128, 120 and 144, out of 622.
  expect chances(answers) == [35, 180, 154, 206, 193, 232]
}

test "wear is rare in a new machine" {
  // These are 440, 196, 24, 32, 280 and 32, out of 1004.
  expect chances(Answers { ..washer, age: 0 }) == [438, 195, 24, 32, 279, 32]
}

test "an earlier repair doubles the weight of a blockage, and halves that of another fault" {
  answers = Answers { ..washer, was_repaired: [true, false, false, true, false, false] }

  // These are 44, 14, 12, 8, 20 and 16, out of 114.
  expect chances(answers) == [386, 123, 105, 70, 176, 140]
}

test "a warranty points to the electrics" {
  // These are 22, 21, 12, 16, 30 and 16, out of 117.
  expect chances(Answers { ..washer, warranty: :parts }) == [188, 179, 103, 137, 256, 137]
}

test "a part that didn't help becomes less likely" {
  // These are 6.6, 14, 12, 16, 20 and 16, out of 84.6.
  expect chances(Answers { ..washer, tried: 0, skill: each(answers.Skill.beginner, :unwilling) })
    == [78, 166, 142, 189, 236, 189]
}

test "a finding outweighs the symptoms and a part that didn't help" {
  answers = Answers { ..washer, replies: [:yes, :no, :no, :no, :no, :no], tried: 2, finding: 2 }
  expect chances(Answers { ..answers, is_fee_paid: true }) == [0, 0, 1000, 0, 0, 0]
  expect chances(answers) == chances(Answers { ..answers, finding: none })
}

test "any answers have odds" (answers: Answers) { expect chances(answers).sum() == 1000 }
