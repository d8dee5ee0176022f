// The lemmas behind the claims of ranking.stet.
part of ranking

proof fn sound_findings_agree(
  a: Finding,
  a_drive: Drive,
  b: Finding,
  b_drive: Drive,
  entries: [Entry],
  week: Week,
  settings: Settings,
) {
  about a.is_sound(entries, a_drive, week, settings), b.is_sound(entries, b_drive, week, settings)

  require a.is_sound(entries, a_drive, week, settings), b.is_sound(entries, b_drive, week, settings)
  require a.header == b.header, a.peak == b.peak

  claim a.baseline == b.baseline
}

proof fn sound_findings_are_fair(
  finding: Finding,
  entries: [Entry],
  drive: Drive,
  week: Week,
  settings: Settings,
) {
  about finding.is_sound(entries, drive, week, settings),
    finding.is_compared_fairly(entries, week, settings)

  require finding.is_sound(entries, drive, week, settings)

  claim finding.is_compared_fairly(entries, week, settings)
}

proof fn sound_findings_show_no_false_growth(
  finding: Finding,
  entries: [Entry],
  drive: Drive,
  week: Week,
  settings: Settings,
) {
  about finding.is_sound(entries, drive, week, settings),
    finding.shows_no_false_growth(entries, week, settings)

  require finding.is_sound(entries, drive, week, settings)

  claim finding.shows_no_false_growth(entries, week, settings)
}
