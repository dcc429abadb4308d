// What the commands that only look print.
import unicode
import ./calendar { Era, Timeline, show }
import ./jobs { Job }

fn format_table(headings: [Text], take rows: List<List<Text>>) -> Text {
  rows.insert(0, copy headings)
  unicode.format_table(rows, List.filled(headings.size, unicode.Align.left))
}

fn show_if_any(moment: Moment?) -> Text {
  if moment is some(known) { show(known) } else { "-" }
}

pub fn next_due(declared: Map<Text, Job>, now: Moment) -> Text {
  var rows = List<List<Text>>()
  for name, job in declared {
    timeline = Timeline.load([Era { from: now, calendar: job.calendar }])
    rows.push([name, show_if_any(timeline.next(now))])
  }

  format_table(["JOB", "NEXT DUE"], rows)
}
