import system { FakeDisk }
import tzdata

with Fs, Disk, FileInfo, FileControl = FakeDisk.new()

const backup = """
  [backup]
  command = tar cf x.tar --exclude=a#b .
  calendar = 30 2 * * *
  missed = latest
  max_late = 2d
  repeat = safe
  """

fn mistake_in(text: Str) -> Text {
  _ = parse(text) catch e { return "{e.line_number}: {e.message}" }
  "no mistake"
}

test "a job is read, with UTC and no timeout unless it says otherwise" {
  plain = parse(backup).values()[0]
  expect plain.name == "backup" and plain.command == "tar cf x.tar --exclude=a#b ."
  expect "{plain.calendar.cron}" == "30 2 * * *" and plain.calendar.zone == "UTC"
  expect plain.policy == Policy { missed: :latest, max_late: 48h, repeat: :safe }
  expect plain.timeout == forever

  job = parse("# Nightly.\n\n{backup}\r\n  zone=Asia/Tokyo\ntimeout = 1h").values()[0]
  expect job.calendar.zone == "Asia/Tokyo" and job.timeout == 1h
  expect parse(backup.replace("2d", "forever")).values()[0].policy.max_late == forever
  expect parse("").is_empty()
}

test "a mistake is reported with its line" {
  expect mistake_in("missed = all") == "1: expected a job's [name] first"
  expect mistake_in("{backup}\n{backup}") == "7: backup is declared twice"
  expect mistake_in("{backup}\nrepeat = unsafe") == "7: repeat is given twice"
  expect mistake_in("{backup}\nsoon") == "7: expected key = value"
  expect mistake_in("{backup}\nzone =") == "7: zone has no value"
  expect mistake_in("{backup}\nzone = Mars") == "7: zone must be a name such as Europe/Berlin"
  expect mistake_in("{backup}\nlate = 1h").starts_with("7: late isn't one of command, calendar")
  expect mistake_in(backup.replace("repeat = safe", "")) == "1: backup has no repeat"
  expect mistake_in(backup.replace("safe", "yes")) == "6: repeat must be safe or unsafe"
  expect mistake_in(backup.replace("latest", "some")) == "4: missed must be all or latest"
  expect mistake_in(backup.replace("2 * *", "2 30 2")) == "3: calendar is never due"
  expect mistake_in(backup.replace("30 2", "61 2")).starts_with("3: calendar is invalid: ")
  expect mistake_in(backup.replace("2d", each("0s", "-1h", "2"))).starts_with("5: max_late must be")
  expect mistake_in(each("[]", "[a b]", "[-a]", "[a")).starts_with("1: expected a [name]")
}

test "a job has no retries, and a delay of a minute, unless it says otherwise" {
  plain = parse(backup).values()[0].policy
  expect plain.retries == 0 and plain.retry_delay == 1m

  count = each(0, 1, 1000)
  policy = parse("{backup}\nretries = {count}\nretry_delay = 90s").values()[0].policy
  expect policy.retries == count and policy.retry_delay == 90s
}

test "retries is a whole number up to 1000" {
  value = each("-1", "+1", "1001", "1.5", "1e2", "forever", "99999999999999999999")
  expect mistake_in("{backup}\nretries = {value}")
    == "7: retries must be a whole number from 0 to 1000"
}

test "retry_delay is a time above zero, and not forever" {
  value = each("0s", "1ns", "-1m", "5", "forever", "infinity", "999999y")
  expect mistake_in("{backup}\nretry_delay = {value}")
    == "7: retry_delay must be a time above zero such as 90s, 12h or 7d"
}

test "only a safe job may have retries" {
  unsafe = backup.replace("safe", "unsafe")
  expect mistake_in("{unsafe}\nretries = 1") == "7: retries is above 0, so the job must be safe"
  expect mistake_in("{unsafe}\nretries = 0\nretry_delay = 5m") == "no mistake"
}

test "first_due is next unless it says previous" {
  expect parse(backup).values()[0].first_due == :next
  choice = each(FirstDue.all)
  expect parse("{backup}\nfirst_due = {choice}").values()[0].first_due == choice
  expect mistake_in("{backup}\nfirst_due = {each("now", "Previous", "next previous")}")
    == "7: first_due must be next or previous"
}

test "a damaged file is read or refused, without a panic" (position: u8, inserted: Text) {
  cut = Int(position) % backup.size
  _ = mistake_in("{backup[..cut]}{inserted}{backup[cut..]}")
}

// The journal keeps a zone's name for good, and no runner can start if it doesn't load.
test "a zone that's accepted still loads once the system's files are gone" {
  name = each("", "posix/", "local/") + each("Europe/Berlin", "US/Eastern", "posixrules", "Office")
  rules = tzdata.tzif("Europe/Berlin") else panic("it's built in")
  Fs.files["/usr/share/zoneinfo/{name}"] = rules
  expect calendar.load_zone(name).offset_at(Moment.epoch()).seconds == 3600

  is_accepted = mistake_in("{backup}\nzone = {name}") == "no mistake"
  Fs.files.clear()
  if is_accepted {
    _ = calendar.load_zone(name)
  } else {
    expect calendar.load_zone(name) fails calendar.UnknownZone { .. }
  }
}
