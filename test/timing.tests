import tasks

test "a model that runs past its limit is stopped at its next step, or else at its end" {
  count = each(3, 100)
  var taken = 0
  expect run("slow", 2500ms, timer => {
    for _ in timer.steps(count) {
      _ = tasks.sleep(1s)
      taken += 1
    }

    true
  }) fails TooSlow { model: "slow", .. }

  expect taken == 3
}

test "a wrong answer fails, however quick it is" {
  expect run("wrong", forever, _ => false) fails WrongAnswer { model: "wrong" }
}
