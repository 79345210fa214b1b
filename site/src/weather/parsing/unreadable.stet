// Every reason for which a whole file is refused. The first is given in cutting it into lines, the
// next four in finding its columns, and the last three by the checks in parse.stet.
pub table Unreadable | message: Str {
  not_csv            | "That couldn't be read as rows and columns. Save it as CSV, and try again."
  no_columns         | "No columns of lows and highs were found. Start with a line such as “date,low,high”."
  many_columns       | "Several columns could be the low or the high. Delete all but those of the outdoor air."
  not_outdoors       | "The header doesn't show that the low and the high are both those of the outdoor air. If they are, call them “low” and “high”."
  two_scales         | "The header gives both °C and °F for the low and the high. Keep a low and a high that are in one scale, and name just that one."
  no_dates           | "No dates were found. Write them with the year in full, as in 2024-05-31."
  many_dates         | "Several columns could be the date, and they disagree. Call just the right one “date”."
  two_headers        | "A second header changes the columns or the scale partway. Give each part as a file of its own."
}
