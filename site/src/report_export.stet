// The report in forms that can leave the page: text to copy, and a spreadsheet to download.
import csv
import ./rules/tally { Tally }
import ./rules/topic_time { TopicTime }
import ./words { detail_of, minutes_and_seconds, turns_of, use_of }

pub fn as_text(heading: Str, tallies: [Tally], topics: [TopicTime]) -> Text {
  var lines: List<Text> = ["{heading}: speaking time"]
  for tally in tallies.filter(it => not it.kinds.is_empty()).sorted_by(it => -it.seconds) {
    lines.push("{tally.person}: {minutes_and_seconds(tally.seconds)} ({turns_of(tally)})")
  }

  lines.push("Never reached: {names(tallies.filter(it => it.outcome == :never_reached))}")
  lines.push("Others who didn't speak: {names(tallies.filter(it => it.outcome == :silent))}")
  lines += ["", "Time on each topic"]
  for time in topics { lines.push("{time.topic}: {use_of(time)}") }
  lines.join("\n")
}

fn names(tallies: [Tally]) -> Text {
  if tallies.is_empty() { "nobody" } else { tallies.map(tally => tally.person).join(", ") }
}

pub fn as_spreadsheet(tallies: [Tally]) -> Text {
  var sheet = csv.Writer.for_people(',')
  sheet.write_row(["Name", "Seconds", "Turns", "Detail"])
  for tally in tallies {
    sheet.write_row([tally.person, "{tally.seconds}", "{tally.kinds.size}", detail_of(tally)])
  }

  // Without this mark, Excel misreads accented names.
  "\u{feff}{sheet.take_text()}"
}
