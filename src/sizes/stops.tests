import ./values { unknown }

fn assumed() -> Footing {
  var footing = Footing()
  footing.note_test(unknown(), is_worked_out: false)
  footing
}

test "any error is the size's own doing while every test is worked out" {
  error = each(
    Error.dead_end(Footing()),
    :bad_range,
    :bad_shift,
    :bad_division(:fixed),
    :too_large(:fixed),
  )
  expect Footing().is_own_doing(error)
}

test "in code that's only taken as reached, arithmetic has to involve the chart" {
  var footing = assumed()
  expect not footing.is_own_doing(each(Error.bad_division(:fixed), :too_large(:given)))
  expect footing.is_own_doing(each(Error.bad_division(:charted), :too_large(:column(0))))
  footing.note_test(unknown(:charted), is_worked_out: false)
  expect footing.is_own_doing(:bad_division(:fixed))
}

test "a dead end goes by how its statement began, unless a generator was left in it" {
  expect assumed().is_own_doing(:dead_end(Footing()))
  expect not Footing().is_own_doing(:dead_end(assumed()))
  var paused = Footing()
  paused.note_pause()
  expect not paused.is_own_doing(:dead_end(Footing()))
}

fn generator_loop(line: Int) -> Loop {
  test_code = Expression { form: :number(1), line, span: syntax.Span { start: 0, end: 0 } }
  Loop { header: :as_long_as(test_code), body: [], otherwise: [], changed: [], line, yields: true }
}

test "the outermost generator's loop takes the blame for its steps, and only while it runs" {
  var budget = Budget(Set())
  expect budget.begin_trial(generator_loop(2)) and not budget.begin_trial(generator_loop(3))
  budget.spend(200_000)
  expect budget.spend(1) fails :endless_generator(2)
  budget.end_trial()
  budget.spend(200_000)
  expect budget.spend(5_000_000) fails :too_long
}
