// Pieces of a jobs file, to be joined with `+`.

// Declares a job whose command is its name.
pub fn job(
  name: Str,
  cron: Str = "@hourly",
  missed: Str = "all",
  max_late: Str = "forever",
  repeat: Str = "unsafe",
) -> Text {
  """
    [{name}]
    command = {name}
    calendar = {cron}
    missed = {missed}
    max_late = {max_late}
    repeat = {repeat}

    """
}

// Declares a safe job that has retries.
pub fn retried_job(
  name: Str,
  retries: Int,
  delay: Str = "10m",
  cron: Str = "@hourly",
  missed: Str = "all",
  max_late: Str = "forever",
) -> Text {
  job(name, cron, missed, max_late, "safe") + "retries = {retries}\nretry_delay = {delay}\n"
}

pub const previous = "first_due = previous\n"
pub const new_year = "0 0 1 1 *"
pub const leap_monday = "0 0 * 2 1#5"  // It came in 2016, and doesn't again until 2044.
