test "a warranty takes the part or the whole bill off, until a part has been tried" {
  (warranty, owed) = each((Warranty.expired, 185_00), (:parts, 130_00), (:full, 0))
  covered = Answers { ..Answers(:washer), warranty }
  expect situation_of(covered).suspects[0].usual_bill == owed
  expect situation_of(Answers { ..covered, tried: 1 }).suspects[0].usual_bill == 185_00
}
