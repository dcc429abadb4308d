import ./samples { account_after, at, ended, span_of, started, too_late }

fn resolved(due: Str, outcome: Outcome) -> Event { :resolved(Ending { due: at(due), outcome }) }

test "a finished run can't be started, skipped, combined or ended again" {
  finished = account_after([started("10:00", :safe), ended("10:00", each(:completed, :failed))])
  expect not finished.accepts(started(each("09:00", "10:00"), :safe))
  expect not finished.accepts(too_late(span_of("10:00", "11:00", 2)))
  expect not finished.accepts(started("12:00", :safe, span_of("10:00", "11:00", 2)))
  expect not finished.accepts(ended("10:00", :failed))
  expect finished.accepts(started("11:00", :safe))
}

test "nothing else is decided while a run is going" {
  running = account_after([started("10:00", :safe)])
  expect not running.accepts(started(each("10:00", "11:00"), :safe))
  expect not running.accepts(too_late(span_of("11:00", "11:00", 1)))
  expect not running.accepts(ended("11:00", :completed))
}

test "an unknown run may be retried only if it was safe, and still is" (was: Repeat, now: Repeat) {
  crashed = account_after([started("10:00", was), ended("10:00", :unknown)])
  expect crashed.unknown == [at("10:00")]
  expect crashed.accepts(started("10:00", now)) == (was == :safe and now == :safe)
}

test "a retry takes its due time off the unknown list, and a later run doesn't" {
  crash = [started("10:00", :safe), ended("10:00", :unknown)]
  expect account_after(crash + [started("10:00", :safe)]).unknown.is_empty()
  expect account_after(crash + [started("11:00", :safe)]).unknown == [at("10:00")]
}

test "an unknown run is resolved once, and then isn't retried" {
  var crashed = account_after([started("10:00", :safe), ended("10:00", :unknown)])
  expect not crashed.apply(resolved("09:00", :failed))
  expect not crashed.apply(resolved("10:00", each(:unknown, :skipped)))
  expect crashed.apply(resolved("10:00", :failed))
  expect crashed.unknown.is_empty()
  expect not crashed.apply(resolved("10:00", :completed))
  expect not crashed.apply(started("10:00", :safe))
}

test "a new calendar can't reach back over what's been decided" {
  running = account_after([started("10:00", :safe)])
  expect not running.accepts(:scheduled(Era { from: at("09:59"), calendar: none }))
  expect running.accepts(:scheduled(Era { from: at("10:00"), calendar: none }))
}
