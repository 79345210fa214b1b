# Reviews

## 9 January 2027, at 908e39e

Tried through the page, mostly in Chromium: about fifty odd files and pastes, the same file twice,
six adds undone in turn, double clicks, full and damaged storage, a record of 151 years, a wrong file
of 26 MB, and pictures at phone and desktop widths. For a random record in each hemisphere, added
from three files in different scales and date orders, all 36 varieties' counts and harvest ranges on
one sowing date agreed with a model written for this review. No proved rule failed.

### Bugs, worst first

In 1 to 3 and 5, the page shows °C, and her record is the ticket's farm with a plain 2026 added, all
but its 31 May. If that night froze, Provider on 24 May has **3 of 5**, and loses 2026 to the frost.

1. **The scale that she chose is dropped when she edits her rows.**
   - Input: paste `2026-05-31,30,48`, choose "Read as °F", press Enter in the box as if to type
     another row, and add. Typing a digit drops it too, as does closing and reopening the dialog.
   - Right: it stays °F, since she can overrule the guess. That gives 3 of 5, as it does without
     the Enter.
   - Seen: the preview goes back to °C with no warning, and a night of 30 °F is saved as 30 °C.
     Provider has 4 of 5, with "2026 Ripe 11 Jul".
2. **A scale that the header names is missed, in two ordinary spellings.**
   - Input: add `Date,Max TemperatureF,Min TemperatureF` over `2026-05-31,48,30`, or
     `date,low ℉,high ℉` (the one character U+2109) over `2026-05-31,30,48`.
   - Right: °F and 3 of 5, as with `low °F`. README.md says that the scale is the header's, and the
     ticket takes the page's scale only for rows that name none.
   - Seen: the preview says "The lows are from “Min TemperatureF”" and "The readings run from 30 °C
     to 48 °C". Provider has 4 of 5. `MinTempF` is read as °C too.
3. **A greenhouse's columns are taken in place of the outdoor ones.**
   - Input: add `Date,Outdoor Low,Outdoor High,Greenhouse Min Temp,Greenhouse Max Temp` over
     `2026-05-31,-1,12,8,20`.
   - Right: the outdoor columns and 3 of 5, or a refusal. README.md says that a plain name is
     preferred to one such as `Shed Min Temp`.
   - Seen: the preview names the greenhouse's columns, with no warning and no way to choose others.
     Provider has 4 of 5.
4. **A long record name pushes an add's Undo off the screen.**
   - Input: use the farm under the name
     `open-meteo-46.50N9.84E1720m_daily_temperatures_2021_2025.csv`, and add a plain 2026.
   - Right: "Adding has the usual Undo", so she can see and press it.
   - Seen: in a window 1280 px wide the button starts at 1313 px, and the page doesn't scroll
     sideways. It's out of sight at 360 px too, where the warning of a disagreement is also cut off.
     With `en_climate_daily_ON_6105976_2025_P1D.csv`, over half of the button is off the screen, at
     390 px and at 1280 px.
5. **Readings above a header are dropped without a word.**
   - Input: add the three lines `2026-05-31,-1,9,frost`, `date,low,high,note` and
     `2026-05-31,15,25,`. Rows for other dates above the header vanish in the same way.
   - Right: the first line disputes the last, or at least is listed as skipped. README.md says
     "You're shown what was read, and what wasn't".
   - Seen: no line is mentioned, the mild reading is used, and Provider has 4 of 5.

### For the owner to decide

Each was seen, and could hurt a grower. README.md names all but the last.

- **Adding the same file twice erases her frost.** Add a plain 2021 to the farm, and she's warned
  that 31 May disagrees. Add it again, and there's no warning: Provider on 24 May has gone from
  3 of 4 to 4 of 4. The first warning's "until you add the right one" invites this.
- **The same day in the other scale costs a season.** `2021-05-31,30,70` in °F is the farm's frost
  in whole degrees. It's warned of as a disagreement, and would leave 2021 out.
- **Faults that pass for readings.** `99.9,99.9` in °F is a hot night. A row that lacks its low,
  `2026-05-31,12,14` under `date,low,high,rain`, is 12 °C to 14 °C. After a second header that says
  °F, `30,48` is still read as °C, and that header is only said to have no date.
- **`5/6/2026` is 5 June,** with a remark but no way to choose, so a frost of 6 May moves a month.
- **One added day can turn the year near the equator.** With 2021 to 2025 all at 15 °C to 25 °C,
  `2026-01-01,17,28` makes five seasons four, and moves the catalog from 24 May to 22 November.
- **A mistyped year counts.** A whole 2062 is added as a past season.
- **Damaged storage shows the made-up valley with no notice.** A record that's built from many adds
  has no one file to restore it from, and can't be downloaded.
- **With no header, a row or two decide which column is the low.** `2023-12-25,10,0`, with its minus
  dropped, is taken as 0 °C to 10 °C, and not as a low above its high. And `2026-01-01,5,-3` is
  refused as one if two dates with blank readings follow it.
