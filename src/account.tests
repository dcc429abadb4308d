import ./samples { account_after, at, calendar_of, ended, retrying, span_of, started, too_late }

fn resolved(due: Str, outcome: Outcome) -> Event { :resolved(Ending { due: at(due), outcome }) }

test "a finished run can't be started, skipped, combined or ended again" {
  finished = account_after([started("10:00", :safe), ended("10:00", each(:completed, :failed))])
  expect not finished.accepts(started(each("09:00", "10:00"), :safe))
  expect not finished.accepts(too_late(span_of("10:00", "11:00", 2)))
  expect not finished.accepts(started("12:00", :safe, span_of("10:00", "11:00", 2)))
  expect not finished.accepts(ended("10:00", :failed))
  expect finished.accepts(started("11:00", :safe))
}

test "nothing else is decided while a run is going" {
  running = account_after([started("10:00", :safe)])
  expect not running.accepts(started(each("10:00", "11:00"), :safe))
  expect not running.accepts(too_late(span_of("11:00", "11:00", 1)))
  expect not running.accepts(ended("11:00", :completed))
}

test "an unknown run may be retried only if it was safe, and still is" (was: Repeat, now: Repeat) {
  crashed = account_after([started("10:00", was), ended("10:00", :unknown)])
  expect crashed.unknown == [at("10:00")]
  expect crashed.accepts(started("10:00", now)) == (was == :safe and now == :safe)
}

test "a retry takes its due time off the unknown list, and a later run doesn't" {
  crash = [started("10:00", :safe), ended("10:00", :unknown)]
  expect account_after(crash + [started("10:00", :safe)]).unknown.is_empty()
  expect account_after(crash + [started("11:00", :safe)]).unknown == [at("10:00")]
}

test "an unknown run is resolved once, and then isn't retried" {
  var crashed = account_after([started("10:00", :safe), ended("10:00", :unknown)])
  expect not crashed.apply(resolved("09:00", :failed))
  expect not crashed.apply(resolved("10:00", each(:unknown, :skipped)))
  expect crashed.apply(resolved("10:00", :failed))
  expect crashed.unknown.is_empty()
  expect not crashed.apply(resolved("10:00", :completed))
  expect not crashed.apply(started("10:00", :safe))
}

test "only a safe run that's going can be left retrying" (repeat: Repeat) {
  running = account_after([started("10:00", repeat)])
  expect running.accepts(retrying("10:00", "10:01")) == (repeat == :safe)
  expect not running.accepts(retrying("09:00", "10:01"))

  over = account_after([started("10:00", repeat), ended("10:00", each(Outcome.all))])
  expect not over.accepts(retrying("10:00", "10:01"))
}

fn one_failure() -> List<Event> { [started("10:00", :safe), retrying("10:00", "10:01")] }

test "a retrying time holds up later ones, and can only be started again or given up" {
  waiting = account_after(one_failure())
  expect waiting.accepts(started("10:00", :safe)) and waiting.accepts(:gave_up(at("10:00")))
  expect not waiting.accepts(
    each(
      started("10:00", :unsafe),
      started("11:00", :safe),
      started("11:00", :safe, span_of("10:00", "10:00", 1)),
      too_late(span_of("11:00", "11:00", 1)),
      ended("10:00", :unknown),
      resolved("10:00", :completed),
      retrying("10:00", "10:02"),
      :gave_up(at("11:00")),
    )
  )
}

test "a time is given up only after a failed attempt, and that's final" {
  gave_up: Event = :gave_up(at("10:00"))
  again = started("10:00", :safe)
  expect not account_after([again]).accepts(gave_up)
  expect not account_after(one_failure() + [again, ended("10:00", :unknown), again])
    .accepts(gave_up)

  failed = account_after(one_failure() + each([gave_up], [again, gave_up]))
  expect not failed.accepts(each(again, gave_up)) and failed.accepts(started("11:00", :safe))
}

test "an interrupted attempt isn't a failure, and each due time has its own count" {
  again = started("10:00", :safe)
  var job = account_after(one_failure() + [again, ended("10:00", :unknown), again])
  expect job.attempts == 3 and job.failures == 1
  expect job.apply(ended("10:00", :completed)) and job.apply(started("11:00", :safe))
  expect job.attempts == 1 and job.failures == 0
}

test "a job is failing until that time or a newer one completes, in whatever order that's learned" {
  var job = Account.new()
  for due in ["10:00", "11:00", "12:00", "13:00"] {
    expect job.apply(started(due, :unsafe)) and job.apply(ended(due, :unknown))
  }

  expect job.failing() is none and job.last_completed is none
  expect job.apply(resolved("12:00", :failed)) and job.apply(resolved("10:00", :failed))
  expect job.failing() == at("12:00")

  [first, second] = each(["11:00", "13:00"], ["13:00", "11:00"])
  expect job.apply(resolved(first, :completed))
  expect (job.failing() is none) == (first == "13:00")
  expect job.apply(resolved(second, :completed))
  expect job.failing() is none and job.last_completed == at("13:00")
}

test "a new calendar can't reach back over what's been decided" {
  running = account_after([started("10:00", :safe)])
  expect not running.accepts(:scheduled(Era { from: at("09:59"), calendar: none }))
  expect running.accepts(:scheduled(Era { from: at("10:00"), calendar: none }))
}

test "only a job that isn't in force takes a past time, and only after what's been decided" {
  hourly = Era { from: at("12:30"), calendar: calendar_of("@hourly") }
  var job =
    account_after([:scheduled(Era { ..hourly, from: at("09:30") }), started("10:00", :safe)])
  expect not job.accepts(:scheduled(Era { ..hourly, past_time: at("12:00") }))

  expect job.apply(:scheduled(Era { from: at("11:30"), calendar: none }))
  expect not job.accepts(:scheduled(Era { ..hourly, past_time: at(each("09:00", "10:00")) }))
  expect job.accepts(:scheduled(Era { ..hourly, past_time: at(each("11:00", "12:00")) }))
}
