import ./helpers { day, depth, dig, listed, name }

// Submission n arrives on day n, and is due 30 days later.
fn Area.revise(edit self, plots: Str, deepest: Str) {
  number = @versions.size + 1
  @submit(number, day(number), day(number + 30), dig(plots, deepest))
}

fn submitted(plots: Str, deepest: Str) -> Area {
  var area = Area.new(name("Pad"), day(1), depth(deepest))
  area.revise(plots, deepest)
  area
}

fn agreed(plots: Str, deepest: Str) -> Area {
  var area = submitted(plots, deepest)
  area.answer(1, :agreed(day(1)))
  area
}

fn Area.unanswered(self) -> List<Text> {
  @parts().filter(part => part.answer is :silence).map(part => "{part.ground()} by {part.due}")
}

test "an area is open until it's agreed, even for work on the surface" {
  var area = submitted("A B", "0m")
  expect not area.is_agreed() and area.unanswered() == ["A, B to 0 m by 2027-01-31"]
  area.answer(1, :agreed(day(5)))
  expect area.is_agreed() and area.unanswered() == []
}

test "going wider and deeper reopens just the new ground" {
  var area = agreed("A B", "1m")
  area.revise("A B C", "2m")
  expect not area.is_agreed()
  expect area.parts()[0].ground() == "A, B to 1 m" and area.parts()[0].answer == :agreed(day(1))
  expect area.unanswered() == ["C to 2 m; A, B below 1 m to 2 m by 2027-02-01"]
}

test "ground is shown in the units and the order of the plans that it's reviewed under or deepens" {
  var area = submitted("A B", "1m")
  area.revise("B A", "100cm")
  area.revise("D A C B", "200cm")
  area.revise("A B C D", "2m")
  expect area.parts().map(part => part.ground())
    == ["A, B to 1 m", "D, C to 200 cm; B, A below 100 cm to 200 cm"]

  area.answer(2, :objected(day(5)))
  area.answer(1, :agreed(day(6)))
  expect area.parts()[1].ground() == "D, C to 200 cm; A, B below 1 m to 200 cm"
}

test "the same shape or a smaller one stays agreed" {
  var area = agreed("A B", "1m")
  area.revise(each("A B", "B"), each("100cm", "2ft"))
  expect area.is_agreed() and area.unanswered() == []
}

test "sending the same plans again doesn't restart the clock" {
  var area = submitted("A", "1m")
  area.revise("A", "1m")
  expect area.unanswered() == ["A to 1 m by 2027-01-31"]
  area.answer(2, :agreed(day(3)))
  expect area.is_agreed() and area.unanswered() == []
}

test "an agreement that crosses with a revision covers only the plans that it answers" {
  var area = submitted("A", "1m")
  area.revise("A", "3m")
  area.answer(1, :agreed(day(3)))
  expect not area.is_agreed() and area.unanswered() == ["A below 1 m to 3 m by 2027-02-01"]
}

test "wide and shallow, and narrow and deep, don't add up to wide and deep" {
  var area = agreed("A B", "1m")
  area.revise("A", "3m")
  area.answer(2, :agreed(day(2)))
  area.revise("A B", "3m")
  expect not area.is_agreed() and area.unanswered() == ["B to 3 m by 2027-02-02"]
}

test "ground that's dropped and brought back is reviewed again" {
  var area = agreed("A", "2m")
  area.revise("A", "1m")
  area.revise("A", "2m")
  expect area.unanswered() == ["A below 1 m to 2 m by 2027-02-02"]

  area.withdraw(day(4))
  expect area.is_withdrawn() and not area.is_agreed() and area.parts() == []
  area.revise("A", "1m")
  expect not area.is_agreed() and area.unanswered() == ["A to 1 m by 2027-02-03"]
}

test "an objection to an enlargement leaves the earlier agreement, and one to its plans ends it" {
  var area = agreed("A", "1m")
  area.revise("A B", "1m")
  area.answer(2, :objected(day(3)))
  expect area.parts().map(part => part.answer) == [:agreed(day(1)), :objected(day(3))]
  area.answer(1, :objected(day(4)))
  expect area.parts().all(part => part.answer is :objected(_))
}

// A is agreed under submission 1, and A and B under submission 2. Submission 3 repeats that one.
fn sent_again() -> Area {
  var area = agreed("A", "1m")
  area.revise("A B", "1m")
  area.answer(2, :agreed(day(2)))
  area.revise("A B", "1m")
  area
}

fn Area.agreed_ground(self) -> List<Text> {
  @parts().filter(part => part.answer is :agreed(_)).map(part => part.ground())
}

test "an objection counts an agreement that another has ended, on its own day or earlier" {
  var area = sent_again()
  area.answer(2, :objected(day(each(9, 10))))
  area.answer(3, :objected(day(10)))
  expect area.agreed_ground() == []
}

test "ground whose agreement was taken back still counts as agreed to the next objection" {
  var area = sent_again()
  area.answer(3, :objected(day(10)))
  area.answer(1, :agreed(day(11)))
  area.revise("A B", "1m")
  area.answer(4, :objected(day(12)))
  expect area.agreed_ground() == []
}

// One submission's answers are only accepted in order of date, so only the submissions take turns.
test "every four answers with different dates leave the same parts, in any order of logging" {
  set_time_limit(120s)
  var unanswered = submitted("A B", "1m")
  for _ in 2..=3 { unanswered.revise("A B", "1m") }

  var answers = List<(Int, Given)>()
  for number in 10..14 {
    answer = each(Answer.agreed(day(number)), Answer.objected(day(number)))
    limit = each(Limit {}, Limit { plots: :only(listed("B")) })
    answers.push((each(1..=3), Given { answer, limit }))
  }

  var by_date = copy unanswered
  for (submission, given) in answers { by_date.answer(submission, given.answer, given.limit) }
  expect_same_in_any_order(unanswered, answers, by_date.parts())
}

fn expect_same_in_any_order(area: Area, answers: [(Int, Given)], parts: [Part]) {
  if answers.is_empty() { expect area.parts() == parts }
  for at, (submission, given) in answers {
    if answers[..at].any(earlier => earlier.0 == submission) { continue }
    var next = copy area
    next.answer(submission, given.answer, given.limit)
    expect_same_in_any_order(next, answers[..at] + answers[at + 1..], parts)
  }
}

test "ground that was dropped and brought back is other ground to an objection" {
  var area = agreed("A B", "1m")
  area.revise("A", "1m")
  area.revise("A B", "1m")
  area.answer(3, :objected(day(10)))
  expect area.agreed_ground() == ["A to 1 m"]
}

test "an objection to plans that have been replaced leaves an agreement to the later ones" {
  var area = sent_again()
  area.revise("B", "1m")
  area.answer(4, :agreed(day(9)))
  area.answer(3, :objected(day(each(9, 10))))
  expect area.parts().map(part => part.answer) == [:agreed(day(9))]
}

test "agreeing to the plans that were objected to doesn't bring back the older agreement's date" {
  var area = sent_again()
  area.answer(3, :objected(day(10)))
  area.answer(3, :agreed(day(20)))
  expect area.is_agreed() and area.parts().all(part => part.answer == :agreed(day(20)))
}
