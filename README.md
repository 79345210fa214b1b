# Seeds That Ripen in Time

A seed catalog that keeps only the varieties that past seasons would have ripened before the frost.
It's a web page with no server, written in Stet. Stet's pages are experimental, and this one has
only been tried in Chromium.

## Using it

1. Pick one of three made-up places, each with twenty years of weather, or press **Use my own** and
   give a CSV file of daily lows and highs. Come back to it to add another year, or a single day.
   While a made-up place is shown, a line under the list says so, at any width.
2. Drag the sowing date along the calendar. The arrow keys move it by a day, and Page Up and Page
   Down by a week.
3. Set how many seasons a variety must have ripened in. The rest go to the **Too risky** shelf.
4. Pick a variety to see it year by year. You can add your own from their packets, and download the
   list of those that are kept.
5. Press **Add to my plan** in a variety's panel, once for each date that you'd sow it on.
6. Open **My plan** to see how often everything ripened together, what failed and why, and your jobs
   in order. There you can change a sowing's date or its weeks indoors, move one that's too risky to
   a safer date, and download the plan.

Your temperatures, varieties, plan and choices are saved in your browser, and sent nowhere. Removing
a sowing or a variety, and adding to, correcting, replacing or forgetting your temperatures, can be
undone for ten seconds. Rows that you've typed or pasted are kept until you use them or leave the
page. So is the scale that you chose for them, unless you empty the box.

A file needs a date, a low and a high for each day, in °C or °F. The columns are found by names such
as `low`, `TMIN`, `Min Temp` or `Outdoor Low`, and a file of just those three needs no header. Dates
need a four-digit year. A plain name like those is preferred to one such as `Overnight Low` or
`Garden Low`, and that to one such as `Shed Min Temp`. A file is refused, with the reason, where its
header leaves doubt about a column:

- Two names are as likely as each other, such as `Low` and `Outdoor Low`, or `Shed Min Temp` and
  `Orchard Low`. One name in both scales is no doubt, and the one in °C is read.
- The low and the high name different places, or one under cover, such as a greenhouse or a tunnel.
- Two columns are as likely to be the date, and they disagree. One called just `Date` is preferred.
- A second header, partway down, changes the columns or the scale.

The scale is the one in the name of the low or the high, or on a line of units just below, or else a
guess. You can overrule it. A file is refused if its low and high state both scales between them.
These spellings are understood, in capitals or not:

| °C | °F | As in |
|-|-|-|
| `°C`, `℃`, `C`, `degC`, `degrees C` | `°F`, `℉`, `F`, `degF`, `degrees F` | `low ℉`, `Low (F)`, `tmin_f`, `MinTempF` |
| `Celsius`, `Celcius`, `Centigrade` | `Fahrenheit`, `Farenheit`, `Fahr` | `Min Temp (Celsius)` |

A letter that names a place, as in `Plot C`, isn't a scale. That's one just after area, bed, block,
plot, row, site or zone. So is one after channel, field, garden, probe, sensor or station, unless it
is the name's last character. Any other lone C or F is taken for a scale.

A line that can't be read is skipped and named, wherever it stands. But a file that starts with a
line of other words needs a header, since that line may say that its numbers are something else.

A few winter days in °F look like °C, so where fewer than 365 rows name no scale and would be guessed
as °C, they're read in the scale that the page is showing. Rows with no date or no believable high
don't count toward the 365. You're shown what was read, and what wasn't, before it's used.

    stet run --watch    # serves the page, and needs Node 22.15 or later
    stet prove          # proves the claims
    stet test           # runs the tests, many of them in Chromium
    stet release        # writes the site to site/dist

## The rules

From [the brief](SPEC.md):

- A season is a success only if the variety reaches its warmth total before a frost that would kill
  it.
- Reliability is a whole count of seasons, and a year with missing readings is left out of both
  numbers.

Where the brief is silent:

- A day's warmth is the mean of its low and high, less the crop's base, and never below zero. The
  low and the high are each capped at 30 °C first.
- A low at or below the crop's killing temperature kills, from the day of sowing to the day of the
  harvest, including both. A seed that's still underground gets no allowance.
- One missing day leaves a year out, even in midwinter. A reading counts as missing if it's
  unreadable, is outside −70 °C to 60 °C, has its low above its high, or disagrees with another for
  the same date. Gaps are never filled in. Even a line that's skipped can disagree, if it has a
  believable low or high, so a corrected line has to replace the wrong one.
- A year runs from January to December, or from July to June where January is the warmer month. A
  crop that's still unripe at its end has failed, so nothing overwinters.
- The sowing window is every date that meets the demand. It can be in several pieces.
- The harvest spread covers only the seasons that ripened. The typical harvest is the middle one, or
  the later of the two in the middle, and so are the days that a variety takes "here".
- A killing frost is called late before 15 July, or 13 January in the south, and otherwise early.
- With a longer or shorter record, the demand keeps its share, rounded up to whole seasons.

For adding to her temperatures:

- A year is counted once, and only when all its days have readings, however many files they came in.
- Nothing is added until she says so, and Undo gives back exactly the record that she had. As after
  replacing, it doesn't go back to a made-up place, or overwrite temperatures that were given since.
- Any dates can be added, each file with its own columns and scale, but not rows with no usable
  reading. Replacing needs a whole year.
- After adding, the page shows her record, under the same name and in the same scale as before.
- **A row that disagrees with one that she gave before leaves that date without a reading,** just as
  if all her lines were in one file, so none can hide another's frost. That includes half-filled
  lines, and those of her first file. It lasts through later adds, and the preview warns of it each
  time. A row that agrees changes nothing, or completes a half-filled one.
- **To correct a day,** she gives its whole reading and presses **Correct that day**, which is never
  the default. The preview shows what she had for the first few such dates, in the page's scale. All
  that she gave for them before is forgotten, and the other rows are added as usual. A date that the
  new rows half fill, or disagree on among themselves, stays in dispute. It has the same Undo.
- Her record always has a season to count, so rows that would leave it with none can't be added.

For the plan:

- A sowing's count and harvests are exactly those that the catalog gives its variety on that date.
- "Everything ripened" counts exactly the complete seasons in which every sowing ripened. Each other
  complete season names the sowings that failed, and why. An empty plan has no count.
- No change of weather, demand, scale or catalog date moves or loses a sowing. 1 June stays 1 June,
  in the south too. Changing a sowing doesn't move the catalog's date.
- A variety may have several dates, but never the same one twice.
- Sowings are listed by date in the growing year, and jobs from the earliest. Ties go by crop and
  then by name, alphabetically, whatever their capitals or accents.
- A sowing that misses the demand stays, and is offered the nearest date in its window that its
  variety doesn't have yet, or the earlier of two as near. The search stops at the growing year's
  ends, and counts 29 February as a date like any other.
- Tomatoes, peppers and cabbages are set out, potatoes are planted, and the rest are sown. Those
  three are started indoors 6, 8 and 5 weeks earlier, unless a sowing has its own 1 to 12 weeks.
- The weeks are counted back in years of 365 days, taking 29 February as 1 March. A start before the
  growing year begins is marked "the year before", in the download too. Days indoors add no warmth
  and meet no frost.
- Removing a variety removes its sowings, and Undo brings back both. An Undo never replaces a sowing
  that's been added since, or brings one back whose variety has gone, and it says when it hasn't.

## Limits

- Some faults in a file can hide a frost: a dropped or stray comma that moves a line's numbers into
  other columns, a mark for no reading that's a believable temperature (99.9 °F), and a change of
  scale partway that no header announces.
- Columns are known by lists of words, which are mostly English. A lone pair such as `Shed Min Temp`
  and `Shed Max Temp` is taken for the garden's, and the preview names it. Beside such a pair, the
  low or high of something that isn't on the lists gets the file refused. `Orchard Low` isn't read,
  since it doesn't say that it's a temperature. Renaming the right columns to `low` and `high` mends
  both.
- A record that an older version of the page saved has only its readings, and not the lines that
  were skipped or disputed. So a date that it lacks takes the next reading that's added. Going back
  to that version forgets the disputes in the same way.
- For a date with no reading, her record keeps just the lowest and highest of its lows, and of its
  highs. So those are what the preview shows, and not each line that she gave.
- Readings have to agree to 1/90 °C. The same days from another source, or rounded in the other
  scale, will mostly disagree with her record, so add only the days that it lacks.
- Where no date in a file settles the order, 5/6/2026 is read as 5 June. The preview says so.
- A grower can't choose when her year starts. It's worked out from all of her readings, even in
  years that are left out. So near the equator one stray reading can turn it, and change which years
  are complete. In the south, one January to December counts as no season.
- No crop goes on into the next year. Where it never freezes, a late sowing is called "too cool"
  only because the year ends.
- A gap in midwinter leaves a year out, and a frost kills a seed that's underground. A year with no
  usable reading at all is left out without being named.
- Years that haven't happened aren't refused. Dates up to 2200 count as past seasons.
- The browser has the only copy of her data, and the downloads can't be read back in. If that copy
  is damaged, or another page on the same site saves over it, the page uses its defaults and doesn't
  say so. A sowing whose variety was lost in that way isn't shown or counted until she adds the
  variety again.

**The catalog's figures are estimates.** Each warmth total is a typical packet's days, times the
warmth of a day in the kind of place where those are counted. The base and killing temperatures are
rules of thumb for each crop. None was measured, and rain, soil and day length aren't modeled.

## What's proved

These hold for any weather, variety, sowing date and demand. The claims are in site/src/rules, apart
from the first three.

The proofs start once a file's dates and temperatures have been read, and stop at the figures that
the page is given to show. Finding the header, the columns and the scale is only tested, and a slip
there can hide a frost. A line above the header is only covered if it has a date and a number in the
header's columns. Then it's skipped and can disagree, and otherwise it's ignored.

- Every reading that's taken from a file is one that a line gave for that date. A whole, believable
  reading is used unless another line disagrees with it, and then neither is. No night is taken as
  milder than a believable low that a line gives for it. Every line without a whole reading is on
  the list of those skipped. (weather/sheet.stet)
- After an add, a date has a reading exactly when her record or the file had one, and no line of
  either disagrees with it. However many adds she makes, no night is milder than a believable low
  that they or her first file gave for it, unless she has corrected that date. Every date that loses
  its reading is on the list of those that are disputed. (weather/record.stet, weather/sheet.stet)
- Correcting takes each of the file's readings. It differs from adding only on the dates where one
  of those disagrees with what she gave before. (weather/record.stet)
- Each date has its own place in one growing year, and the only place without a date is 29 February
  in a year that has none. That day adds no warmth and no frost. (calendar.stet, history.stet,
  growth.stet)
- A year is counted exactly when every one of its dates has a reading, and it's counted once. Each
  date holds the reading that was given for it, and is marked as missing only if it has none. A
  year that has some readings and isn't counted is listed as left out. (history.stet)
- Years run from July exactly when January's mean is above July's, with both taken to 1/90 °C.
  (history.stet)
- A day's warmth follows the formula above, in the same degree-days as a total, in either scale.
  A warmer day never gives less. (growth.stet, units.stet)
- A variety is tried with its own total, and its crop's base and killing temperature. (catalog.stet)
- A season is called ripe exactly when the total is reached with no killing night from sowing to
  harvest. The harvest is on the first day with enough warmth, a frost that's blamed is the first
  that could kill, and "too cool" is only said of a plant that lived to the year's end. (growth.stet)
- The percentage for a failed season is the warmth that it had gathered, rounded down, and is never
  100%. (growth.stet)
- In "15 of 18", 18 is the number of complete years and 15 is the number that ripened. (trial.stet)
- A variety is on the kept shelf exactly when it ripened at least once, and in at least the share of
  seasons that's demanded. Otherwise it's on the other shelf. None is lost or repeated. (trial.stet)
- A date is in the sowing window exactly when a sowing on it would be kept. (reliability.stet,
  trial.stet)
- The harvest spread covers every harvest, and its dates are those of real ones. The typical date
  and the days "here" are the middle ones. (trial.stet)
- The charts are given the true number of ripe seasons and of varieties kept for each sowing date,
  and of frosts for each night but 29 February. When the catalog suggests a date, it's the earliest
  of the best. (trial.stet, history.stet)

And for any plan:

- A variety never has the same date twice. Once its date and weeks have been read, adding or
  changing a sowing is refused only for that, or because it has gone, and a refusal changes nothing.
  A change or a removal touches only the sowings that it names. (sowings.stet)
- Whatever the weather and the demand, each sowing of a variety in the catalog is listed once, on
  its own month and day, in order of date. It has the count, harvests and window that the catalog
  has for that date. (garden.stet, calendar.stet, trial.stet)
- In "Everything ripened in 2 of 4", 4 is the number of complete years and 2 is the number in which
  every sowing ripened. That's never more than any one sowing's count. Each other complete year has
  just the sowings that failed in it, with how they ended. (garden.stet)
- The date that's offered for a risky sowing meets the demand. It's the nearest such date that the
  variety doesn't have yet, or the earlier of two as near. If there is one, it's found.
  (garden.stet)
- Tomatoes, peppers and cabbages are started indoors, and no other crop is. The start is the
  sowing's date less its weeks indoors, in years of 365 days. It's marked exactly when it's in the
  year before. (garden.stet, calendar.stet)
- The jobs are each sowing's day outdoors and any start indoors, once each, from the earliest.
  (garden.stet)

Most of these are about calls that return. It isn't proved that the page never panics.

## What the compiler checks

The page's Stet code can't send anything, even to its own site. It can make no request, load no
picture or style by an address, and have no link. All that it can use is the browser's storage, the
files that a grower picks or downloads, the window, and the browser's language settings.
See the claim and the `uses` list in site/src/app.stet, and the limits in package.stet.

That doesn't cover Stet's own runtime, index.html or the style sheets. A test sees that index.html
has no script of its own, the style sheets have no `url(…)`, and error reports are off. Stet makes
every page list its own site in its limits, so the browser's content policy only blocks other sites.

## What's checked as it runs

- A temperature's range, a low that's no higher than its high, and the ranges of the sowing date and
  the demand. So are a sowing's date and weeks, and that no sowing is repeated. They're checked when
  a file or saved data is read, and the defaults are used in place of saved data that breaks one.
- Any index or sum that the prover hasn't shown to be safe. If one fails, the page panics, and
  doesn't show a wrong figure.

## What's only tested

- Splitting a file into cells, finding its columns, reading its dates and numbers, guessing its
  scale, and turning a number of degrees into a temperature.
- Why a line was skipped, and that the list of those has the disputed lines and no good ones.
- In adding and correcting: that nothing is saved until she says so, that her record is saved whole
  and each add starts from it, Undo, which rows can't be added, and all that the preview says.
- How many days a year lacks, and which piece of a sowing window is named in a row.
- The names of dates and years, and which date divides a late frost from an early one.
- The made-up weather, the estimate of a total from a packet's days, and 29 February on the chart of
  frosts. Nothing checks the catalog's figures against real plants.
- In the plan: the order by crop and name, the usual 6, 8 and 5 weeks, Undo, that a variety's
  sowings go with it, reading a date and weeks from the form, and that no other choice changes the
  saved sowings.
- That the grower's choices reach the proved functions (state/plan.stet), and all that the page
  shows, does and saves. There are two kinds of page test:
  - Most load a small farm (site/src/farm.tests), and compare the counts, dates and chart shapes
    with answers that were worked out by hand.
  - Those in state/plan.tests paste records of 1 to 45 years, from both hemispheres, and compare
    both shelves, the panel and the seed list with a plain model of the rules
    (site/src/model.tests). Some records are added a file at a time, in both scales and any order.
    They do the same for a plan's offers, losses, jobs and download, over records of 7 years.

## The code

| In site/src | |
|-|-|
| rules/ | Warmth, frost, reliability, the catalog and the plan, as plain functions with claims |
| weather/ | The made-up years, reading and writing CSV, and joining her files into one record |
| state/ | What's saved, and what follows from it |
| views/ | The page, whose styles are in site/style.css and site/styles |

The page uses Stet's look, data table, tabs, dialogs, toasts, uploads and icons. It leaves these:

- The range slider has two thumbs. The sowing date has one, and lies over a chart.
- The data table's cards for phones made each row twice as tall, so the style sheet folds the rows.
- The year by year list isn't a data table, since it labels the rows of a chart.
- The plan's sowings are a data table, folded in the same way. Its jobs and losses are plain lists,
  since each entry is a sentence.
- Menus and comboboxes would add nothing to the five short selects. The browser's date field needs a
  year, which a sowing doesn't have.
