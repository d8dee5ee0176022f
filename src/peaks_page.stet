// Words the page that says what each peak of one reading fits.
import printf
import unicode
import ./outcome { Outcome, Peak }
import ./plant { Drive, Plant }
import ./units { Rpm }
import ./wording { hz, strength }

pub fn write(result: Outcome, site: Plant) -> Text {
  heading = "{printf.replace_control_chars(wording.outcome(result))}\n"
  :used(analysis) = result else return heading
  if analysis.peaks.is_empty() { return "{heading}\nIt has no peaks.\n" }

  drive = site.drive_with(analysis.header.sensor) else panic("a used reading's sensor is known")
  var rows: List<List<Text>> = [["Hz", "mm/s", "Verdict", "Fits"]]
  for peak in analysis.peaks {
    rows.push([
      hz(peak.line.hz),
      strength(peak.line.strength),
      peak.fit.verdict.name,
      causes(peak, drive, analysis.header.speed.mean),
    ])
  }

  "{heading}\n{unicode.format_table(rows, [:right, :right])}"
}

fn causes(peak: Peak, drive: Drive, rpm: Rpm) -> Text {
  peak.fit.tones
    .map(at => {
      tone = drive.tones[at]
      "{drive.components[tone.component].name}: {wording.tone_at(tone, rpm)}"
    })
    .join("; ")
}
