// Words the page that says what became of each file.
import unicode
import ./survey { Entry }
import ./wording

pub fn write(entries: [Entry]) -> Text {
  var rows: List<List<Text>> = [["File", "Outcome"]]
  for entry in entries { rows.push([entry.name, wording.outcome(entry.outcome)]) }
  "{unicode.format_table(rows, [])}\n{wording.counts(entries)}\n"
}
