# Reviews

## 9 January 2027, at 908e39e

Tried through the page, mostly in Chromium: about fifty odd files and pastes, the same file twice,
six adds undone in turn, double clicks, full and damaged storage, a record of 151 years, a wrong file
of 26 MB, and pictures at phone and desktop widths. For a random record in each hemisphere, added
from three files in different scales and date orders, all 36 varieties' counts and harvest ranges on
one sowing date agreed with a model written for this review. No proved rule failed.

### Bugs, worst first

In 1 to 3 and 5, the page shows °C, and her record is the ticket's farm with a plain 2026 added, all
but its 31 May. If that night froze, Provider on 24 May has **3 of 5**, and loses 2026 to the frost.

1. **The scale that she chose is dropped when she edits her rows.**
   - Input: paste `2026-05-31,30,48`, choose "Read as °F", press Enter in the box as if to type
     another row, and add. Typing a digit drops it too, as does closing and reopening the dialog.
   - Right: it stays °F, since she can overrule the guess. That gives 3 of 5, as it does without
     the Enter.
   - Seen: the preview goes back to °C with no warning, and a night of 30 °F is saved as 30 °C.
     Provider has 4 of 5, with "2026 Ripe 11 Jul".
2. **A scale that the header names is missed, in two ordinary spellings.**
   - Input: add `Date,Max TemperatureF,Min TemperatureF` over `2026-05-31,48,30`, or
     `date,low ℉,high ℉` (the one character U+2109) over `2026-05-31,30,48`.
   - Right: °F and 3 of 5, as with `low °F`. README.md says that the scale is the header's, and the
     ticket takes the page's scale only for rows that name none.
   - Seen: the preview says "The lows are from “Min TemperatureF”" and "The readings run from 30 °C
     to 48 °C". Provider has 4 of 5. `MinTempF` is read as °C too.
3. **A greenhouse's columns are taken in place of the outdoor ones.**
   - Input: add `Date,Outdoor Low,Outdoor High,Greenhouse Min Temp,Greenhouse Max Temp` over
     `2026-05-31,-1,12,8,20`.
   - Right: the outdoor columns and 3 of 5, or a refusal. README.md says that a plain name is
     preferred to one such as `Shed Min Temp`.
   - Seen: the preview names the greenhouse's columns, with no warning and no way to choose others.
     Provider has 4 of 5.
4. **A long record name pushes an add's Undo off the screen.**
   - Input: use the farm under the name
     `open-meteo-46.50N9.84E1720m_daily_temperatures_2021_2025.csv`, and add a plain 2026.
   - Right: "Adding has the usual Undo", so she can see and press it.
   - Seen: in a window 1280 px wide the button starts at 1313 px, and the page doesn't scroll
     sideways. It's out of sight at 360 px too, where the warning of a disagreement is also cut off.
     With `en_climate_daily_ON_6105976_2025_P1D.csv`, over half of the button is off the screen, at
     390 px and at 1280 px.
5. **Readings above a header are dropped without a word.**
   - Input: add the three lines `2026-05-31,-1,9,frost`, `date,low,high,note` and
     `2026-05-31,15,25,`. Rows for other dates above the header vanish in the same way.
   - Right: the first line disputes the last, or at least is listed as skipped. README.md says
     "You're shown what was read, and what wasn't".
   - Seen: no line is mentioned, the mild reading is used, and Provider has 4 of 5.

### For the owner to decide

Each was seen, and could hurt a grower. README.md names all but the last.

- **Adding the same file twice erases her frost.** Add a plain 2021 to the farm, and she's warned
  that 31 May disagrees. Add it again, and there's no warning: Provider on 24 May has gone from
  3 of 4 to 4 of 4. The first warning's "until you add the right one" invites this.
- **The same day in the other scale costs a season.** `2021-05-31,30,70` in °F is the farm's frost
  in whole degrees. It's warned of as a disagreement, and would leave 2021 out.
- **Faults that pass for readings.** `99.9,99.9` in °F is a hot night. A row that lacks its low,
  `2026-05-31,12,14` under `date,low,high,rain`, is 12 °C to 14 °C. After a second header that says
  °F, `30,48` is still read as °C, and that header is only said to have no date.
- **`5/6/2026` is 5 June,** with a remark but no way to choose, so a frost of 6 May moves a month.
- **One added day can turn the year near the equator.** With 2021 to 2025 all at 15 °C to 25 °C,
  `2026-01-01,17,28` makes five seasons four, and moves the catalog from 24 May to 22 November.
- **A mistyped year counts.** A whole 2062 is added as a past season.
- **Damaged storage shows the made-up valley with no notice.** A record that's built from many adds
  has no one file to restore it from, and can't be downloaded.
- **With no header, a row or two decide which column is the low.** `2023-12-25,10,0`, with its minus
  dropped, is taken as 0 °C to 10 °C, and not as a low above its high. And `2026-01-01,5,-3` is
  refused as one if two dates with blank readings follow it.

## 9 January 2027, a second review, at b92ed58

The code is the same as above, so those five bugs are still open, and they aren't repeated here.

Tried in Chromium, on the released site: the plan, her own varieties, the search and the crop filter,
two tabs, Undos out of order, double taps and held keys, widths from 320 px, 101 sowings over 149
years, a paste of 50 years, and about fifty more files with odd headers, encodings and separators.
Six random plans, of 228 sowings in both hemispheres, agreed with a model written for this review in
every cell of the download, every offer, the jobs' dates, "Everything ripened" and the number of
losses. No proved rule failed.

### Bugs, worst first

In 1 to 4, the page shows °C, and her record is the ticket's farm with a plain 2026 added, all but
the dates that the input gives.

1. **The low and the high are taken from columns in different scales, and read in one.**
   - Input: add `Date,Low °F,High °F,Low °C` over `2026-10-01,41,55,5`, and the same for each day of
     October.
   - Right: the highs are 55 °F, as their header says, or the file is refused. Provider on
     1 September has **3 of 5**, as it does without the last column.
   - Seen: the preview says "the highs from “High °F”" and "The readings run from 5 °C to 55 °C",
     with no warning. Provider has 4 of 5, with "2026 Ripe 27 Oct".
2. **The temperature at noon is taken as the night's low.**
   - Input: add `Date,Overnight Low,Temp at noon,High` over `2026-05-31,-1,10,12`. It's the same with
     `Date,Lowest,Temp at noon,Max Temp`.
   - Right: a low of −1 °C, so that Provider on 24 May has **3 of 5**, or else a refusal, as there is
     without the noon column. Nothing in that column's name says that it's a low.
   - Seen: the preview says "The lows are from “Temp at noon”", with no warning. The frost is lost,
     and Provider has 4 of 5.
3. **A header that says °F is read as °C if it also has a lone C.**
   - Input: add `Date,Min Temp °F (Plot C),Max Temp °F (Plot C)` over `2026-05-31,30,48`.
   - Right: °F, and **3 of 5** for Provider on 24 May, as with `Plot B`. README.md says that the
     scale is the header's.
   - Seen: "The readings run from 30 °C to 48 °C", and Provider has 4 of 5. The other way round,
     `Min Temp (Plot F)` makes `-1,12` °F.
4. **Another column is taken for the date, though one is called just `Date`.**
   - Input: add all of 2026 under `Date read,Date,Low,High`, where each day was read on the next
     morning, as in `2026-01-02,2026-01-01,-10,0`.
   - Right: the dates are those under `Date`, which makes 5 seasons, or the file is refused.
     README.md says that a plain name is preferred, and that two as likely are refused.
   - Seen: every reading is saved a day late, and 2026 and 2027 are left out. The preview gives the
     first and last dates, but doesn't say which column they're from. And `Time,Date,Low,High` over
     `07:00,2026-05-31,-1,12` is refused with "No dates were found", though `Date,Time,…` is read.
5. **On a phone, nothing in sight says that the weather is made up.**
   - Input: open the page for the first time, 390 px or 430 px wide.
   - Right: she can see "(made up)", as she can on a desktop, since every figure rests on it.
   - Seen: the weather reads "A cool v…" or "A cool valley (…", above "18 seasons counted. 2012 and
     2019 left out for missing readings", which sounds like a real record. The words are only in
     the list that opens from it.
6. **The crop filter's checkboxes are stretched into bars.** This one is only a blemish.
   - Input: press **Crop** above the catalog.
   - Right: a square box beside each crop.
   - Seen: each is 136 px by 16 px, or 104 px by 18 px on a phone, and looks like an empty text
     field. They do work.

### For the owner to decide

Each was seen, and could hurt a grower. README.md names the first five.

- **A gap makes a variety look safer.** Without 15 January 2021, the farm loses that year's May
  frost, and Provider on 24 May goes from 3 of 4 to 3 of 3 and "Ripens in time". Adding a 2021 from a
  thermometer that reads 1 °C higher does the same. The preview warns of that, but afterward the
  page names only 2023 as left out.
- **An Undo that's refused is used up.** Forget the farm, use a plain 2026, and press Undo in time:
  she's told that the new temperatures were kept, and the farm is gone for good. After two adds the
  two notices read the same, and pressing the older Undo first leaves that add in for good.
- **One blank high changes a year's scale.** With the page in °F, a plain 2026 in °C that lacks one
  high is read as −10 °F to 25 °F, though it has 365 rows.
- **Where it never freezes, a late sowing is "Too cool".** At 15 °C to 25 °C all year, Provider on
  1 December has 0 of 5, all lost "to want of warmth", though it would ripen in January.
- **Another page on the same site can wipe her record,** by saving anything under the common name
  `weather`. The page then shows the made-up valley, with no notice.
- **A demand that shows as "Every year" can loosen.** On a first visit the farm shows 4 of 4, with
  the slider at its end. Add a plain 2026, and it's 4 of 5, so 34 varieties are kept where 12 were.
  Pressing End on the slider first doesn't help. If she has moved it away and back, the same 4 of 4
  becomes 5 of 5.
- **The arrows on the date's handle aren't steps.** In a variety's sheet at 390 px, a tap on the ›
  of "‹ 24 May ›" goes to 10 July. A day there is under a pixel wide, and there's no other way to
  set the catalog's date by touch.
- **A variety's form doesn't say what's wrong.** Days of `60-70`, `60 days` or `400`, and degree-days
  of `1200.5`, get only "This isn't valid."
