import server/scenarios
import ./helpers/lab { odd_code, open_contest, take_set }
import ./helpers/users { invited_chemist, signed_in }
import ./main { play }
import ./runs

// Whether each outcome came about as often as the others. With 150 draws, a fair count is this far
// out less than once in 100,000 times.
fn is_even(outcomes: [Int], expected: [Int]) -> Bool {
  outcomes.all(outcome => expected.has(outcome))
    and expected.all(one => (outcomes.count(it => it == one) - 150 / expected.size).abs() <= 28)
}

// How many sets further on one of level 1's three is, going round.
fn steps(from: Int, to: Int) -> Int { (to - from).floor_mod(3) }

test "after a rival's miss, each set is as likely, even the one that they answered" with scenarios {
  set_time_limit(5m)
  play(() => {
    (admin, ann, bo) = (signed_in("admin"), invited_chemist("ann"), invited_chemist("bo"))
    var numbers = List<Int>(), from_anns = List<Int>()
    for _ in 0..150 {
      id = open_contest(admin, 3)
      answered = take_set(ann, id)
      ann.send(Server.runs.answer(id, answered.number, answered.codes[0]))
      given = take_set(bo, id).number
      numbers.push(given)
      from_anns.push(steps(answered.number, given))
    }

    expect is_even(numbers, [1, 2, 3])
    expect is_even(from_anns, [0, 1, 2])
  })
}

test "a set that a rival holds is passed over, and the other two are as likely" with scenarios {
  set_time_limit(5m)
  play(() => {
    (admin, ann, bo) = (signed_in("admin"), invited_chemist("ann"), invited_chemist("bo"))
    var from_held = List<Int>(), got_answered = List<Int>()
    for _ in 0..150 {
      id = open_contest(admin, 3)
      answered = take_set(ann, id)
      ann.send(Server.runs.answer(id, answered.number, odd_code(answered)))
      (held, given) = (take_set(ann, id).number, take_set(bo, id).number)
      from_held.push(steps(held, given))
      got_answered.push(if given == answered.number { 1 } else { 0 })
    }

    expect is_even(from_held, [1, 2])
    expect is_even(got_answered, [0, 1])
  })
}
