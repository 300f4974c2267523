const zero: Answer = :value("0")

test "blank, zero and refused agree only with themselves" {
  answers: List<Answer> = [:blank, zero, :refused]
  first = each(0..3)
  second = each(0..3)
  expect settle(answers[first], answers[second], none).is_settled() == (first == second)
}

test "one clerk alone settles nothing, not even a blank" {
  expect not settle(zero, none, none).is_settled()
  expect not settle(none, Answer.blank, none).is_settled()
}

test "a ruling settles a disagreement, with any answer" {
  expect settle(zero, Answer.blank, Answer.refused).answer == Answer.refused
}

fn written(answer: Answer?) -> Text { settle(none, none, answer).data_text() }

test written {
  none                     => "#unsettled"
  Answer.blank             => ""
  Answer.refused           => "#refused"
  zero                     => "0"
  Answer.value("#refused") => "##refused"
}
