# Seeds That Ripen in Time

This page helps a grower to choose seeds and the dates to sow them on. The days to maturity on a
packet mean little in a cool valley, so the page tries each variety in past years of daily
temperatures. It keeps those that would have ripened before the frost as often as she demands. She
can use her own temperatures, or one of three made-up places that each have twenty years.

It's written in Stet, and has no server. Her temperatures, varieties, plan and choices are saved in
her browser, and are sent nowhere. Stet's pages are experimental, and this one has only been tried
in Chromium.

## Running it

You need Stet, and Node 22.15 or later. Run this in the project's folder, and open
http://127.0.0.1:8080.

    stet run --watch

On a first visit, you can follow this example:

1. The page shows a made-up valley, and says “Sown on 24 May, 22 of 36 ripen in time”. Those 22
   ripened in at least 15 of 18 seasons. The other 14 are on the **Too risky** shelf.
2. Press **Moskvich** to see that tomato year by year. Its panel says “Ripe in 15 of 18 seasons.
   Lost 3 to an early frost.”
3. Press **Add to my plan**, and then **See my plan**. The first job is to start Moskvich indoors on
   12 April.
4. Press **Use my own**, and then **Download an example**. Give that file back with **Choose a CSV
   file**, and press **Use these temperatures**. The page says “18 seasons counted. 2012 and 2019
   left out for missing readings.”
5. Press **Use my own** again, and paste the three days that 2019 lacks:

       date,low,high
       2019-09-14,6,18
       2019-09-15,5,17
       2019-09-16,7,19

   The preview says “Adding these makes 19 seasons, with 2012 left out.” Press **Add these to
   “made-up-temperatures.csv”**, and 2019 is counted too.

In the catalog, you can drag the sowing date along the calendar. The arrow keys move it by a day,
and Page Up and Page Down by a week. The slider beside it sets the *demand*, which is how many
seasons a variety must have ripened in. You can add your own varieties from their packets, and
download the list of those that are kept.

Your *plan* has a sowing for each variety and date that you add. **My plan** shows how often
everything ripened together, what failed and why, and your jobs in order. There you can change a
sowing's date or its weeks indoors, move a risky one to a safer date, and download the plan.

These commands check the page and publish it:

    stet prove      # proves the claims
    stet test       # runs the tests, many of them in Chromium
    stet release    # writes the site to site/dist

## What's proved and what's only tested

**The proofs** start once a file's dates and temperatures have been read, and stop at the figures
that the page is given to show. They cover which readings are used, which years count, whether a
variety ripened, and how a plan fared. They hold for any weather, variety, sowing date, demand and
plan. Most are about calls that return, and it isn't proved that the page never panics.

**Both ends are only tested.** At the start, that's splitting a file into cells, finding its header,
columns and scale, and reading its dates and temperatures. A slip there can hide a frost. At the
end, it's that her choices reach the proved functions, and all that the page shows, does and saves.
Most of the page's tests load a small farm, and compare the page with answers that were worked out
by hand. Others compare both shelves, the panel and the seed list with a plain model of the rules,
over records of 1 to 45 years from both hemispheres. Some of those records are added a file at a
time, in both scales and any order. A plan's offers, losses, jobs and download are compared in the
same way, over records of 7 years.

**The compiler checks that nothing is sent,** even to the page's own site. The Stet code can make no
request, load no picture or style by an address, and have no link. All that it can use is the
browser's storage, the files that a grower picks or downloads, the window, and the browser's
language settings. See the claim and the `uses` list in site/src/app.stet, and the limits in
package.stet. That doesn't cover Stet's own runtime, index.html or the style sheets. A test sees
that index.html has no script of its own, the style sheets have no `url(…)`, and error reports are
off. Stet makes every page list its own site in its limits, so the browser's content policy only
blocks other sites.

**Some things are checked as the page runs.** When a file or saved data is read, it checks each
temperature's range, that no low is above its high, the ranges of the sowing date and the demand,
each sowing's date and weeks, and that no sowing is repeated. It also checks any index or sum that
the prover hasn't shown to be safe. If one of those sums or indexes fails, the page panics, and
doesn't show a wrong figure.

## The rules

Each rule is listed under what checks it. The owner's brief is [SPEC.md](SPEC.md).

### Seasons

These are proved, in calendar.stet, history.stet, growth.stet, catalog.stet and units.stet:

- A growing year runs from January to December. It runs from July to June exactly when January's
  mean is above July's, with both taken to 1/90 °C.
- Each date has its own place in one growing year. The only place without a date is 29 February in a
  year that has none, and that day adds no warmth and no frost.
- A year is counted as a season, once, exactly when every one of its dates has a reading. So one
  missing day leaves it out, even in midwinter. A year that has some readings and isn't counted is
  listed as left out.
- Each date holds the reading that was given for it, and is marked as missing only if it has none.
  Gaps are never filled in.
- A day's warmth is the mean of its low and high, less the crop's base, and is never below zero. The
  low and the high are each capped at 30 °C first. It's in the same degree-days as a total, in
  either scale, and a warmer day never gives less.
- A variety is tried with its own warmth total, and its crop's base and killing temperature.
- A season is a success exactly when the variety reaches its total with no killing night. That's a
  low at or below the killing temperature, from the day of sowing to the day of the harvest,
  including both. A seed that's still underground gets no allowance.
- The harvest is on the first day with enough warmth, and a frost that's blamed is the first that
  could kill. A crop that lives to the year's end unripe has failed, so nothing overwinters. Only
  such a crop is called "too cool".
- The percentage for a failed season is the warmth that it had gathered, rounded down, and is never
  100%.

These are only tested:

- A killing frost is called late before 15 July, or 13 January in the south, and otherwise early.
- While a made-up place is shown, a line under the list of places says so, at any width.
- Only tests cover the made-up weather itself, the names of dates and years, and how many days a
  year lacks.

### The catalog

These are proved, in trial.stet, reliability.stet and history.stet:

- Reliability is a whole count of seasons. In "15 of 18", 18 is the number of complete years and 15
  is the number of those that ripened, so a year that's left out is in neither.
- A variety is on the kept shelf exactly when it ripened at least once, and in at least the share of
  seasons that's demanded. Otherwise it's on the other shelf. None is lost or repeated.
- A date is in the sowing window exactly when a sowing on it would be kept, so a window can be in
  several pieces.
- The harvest spread covers every season that ripened and no other, and its dates are those of real
  harvests. The typical harvest is the middle one, or the later of the two in the middle. So are the
  days that a variety takes "here".
- The charts are given the true number of ripe seasons and of varieties kept for each sowing date,
  and of frosts for each night but 29 February. When the catalog suggests a date, it's the earliest
  of the best.

These are only tested:

- With a longer or shorter record, the demand keeps its share, rounded up to whole seasons.
- Only tests cover which piece of a window is named in a row, 29 February on the chart of frosts,
  and the estimate of a total from a packet's days.

### The plan

These are proved, in sowings.stet, plan.stet, calendar.stet and trial.stet:

- A variety may have several dates, but never the same one twice. Once its date and weeks have been
  read, adding or changing a sowing is refused only for that, or because the sowing has gone. A
  refusal changes nothing, and a change or a removal touches only the sowings that it names.
- Whatever the weather and the demand, each sowing of a variety in the catalog is listed once, in
  order of its date in the growing year. 1 June stays 1 June, in the south too. Its count, harvests
  and window are exactly those that the catalog gives its variety on that date.
- In "Everything ripened in 2 of 4", 4 is the number of complete years and 2 is the number in which
  every sowing ripened. That's never more than any one sowing's count. Each other complete year has
  just the sowings that failed in it, with how they ended.
- A sowing that misses the demand stays, and is offered the nearest date in its window that its
  variety doesn't have yet, or the earlier of two as near. If there is one, it's found, and it meets
  the demand. The search stops at the growing year's ends, and counts 29 February like any other
  date.
- Tomatoes, peppers and cabbages are started indoors, and no other crop is. The start is the
  sowing's date less its weeks indoors, counted in years of 365 days with 29 February as 1 March.
  It's marked exactly when it falls before the growing year begins. Days indoors add no warmth and
  meet no frost.
- The jobs are each sowing's day outdoors and any start indoors, once each, from the earliest.

These are only tested:

- An empty plan has no count.
- No change of weather, demand, scale or catalog date changes the saved sowings, and changing a
  sowing doesn't move the catalog's date.
- Sowings or jobs on the same date go by crop and then by name, alphabetically, whatever their
  capitals or accents.
- Tomatoes get 6 weeks indoors, peppers 8 and cabbages 5, unless a sowing has its own 1 to 12. Only
  tests cover reading those weeks and a date from the form. The mark on an early start reads "the
  year before", in the download too.
- Those three crops are set out, potatoes are planted, and the rest are sown.
- Removing a variety removes its sowings.

### Her temperatures

A file or a paste needs a date, a low and a high for each day, in °C or °F. A temperature is
*believable* from −70 °C to 60 °C. A line has a *whole reading* if it has a date, a believable low
that's no higher than its believable high, and no extra cells, and isn't above the header. A line
*disagrees* with a reading if it gives that date another believable low or high, even if the line is
half filled or skipped. Her *record* is all that she has given.

These are proved, in sheet.stet, record.stet and adding.stet:

- Every reading that's taken from a file is one that a line gave for that date. A whole reading is
  used unless another line disagrees with it, and then neither is. So within one file, a corrected
  line has to replace the wrong one.
- Every line without a whole reading is on the list of those that were skipped.
- After an add, a date has a reading exactly when her record or the file had one, and no line of
  either disagrees with it, just as if all her lines were in one file. So a row that agrees changes
  nothing, or completes a half-filled one, and a dispute lasts through later adds. Every date that
  loses its reading is on the list of those that are disputed.
- **No line can hide another's frost.** However many adds she makes, no night is milder than a
  believable low that they or her first file gave for it, unless she has corrected that date.
- Correcting takes each of the new readings. It differs from adding only on the dates where one of
  those disagrees with what she gave before, which is then forgotten. A date that the new rows half
  fill, or disagree on among themselves, stays in dispute.

These are only tested:

- Nothing is used or saved until she says so. First a preview shows her what was read and what
  wasn't. It names each line that was skipped, wherever it stands, and says why, though of five or
  more it names just three and counts the rest. That list has each line that disagrees with the
  file's first whole reading for its date, and no good line.
- The preview warns each time that rows disagree with her record. To correct such a day, she gives
  its whole reading and presses **Correct that day**, which is never the default. The preview shows
  what she had for the first few such dates, in the page's scale.
- Any dates can be added, each file with its own columns and scale, but not rows with no usable
  reading. Her record is saved whole, and each add starts from it. The page then shows it, under the
  same name and in the same scale as before.
- Her record always has a season to count. So a first file or a replacement needs a whole year, and
  she can't add or correct with rows that would leave her with none.
- Rows that she has typed or pasted are kept until she uses them or leaves the page. So is the scale
  that she chose for them, unless she empties the box.

### Reading a file

All of this is only tested.

**The columns** are found by names such as `low`, `TMIN`, `Min Temp` or `Outdoor Low`. A plain name
like those is preferred to one such as `Overnight Low` or `Garden Low`, and that to one such as
`Shed Min Temp`. If a name comes in both scales, the one in °C is read. A column that's called just
`Date` is preferred for the dates, which need a four-digit year.

A file of just a date, a low and a high needs no header. But one that starts with a line of other
words does, since that line may say that its numbers are something else. A line above the header is
ignored, unless it has a date and a number in the header's columns. Then it's skipped, and can
disagree.

**A file is refused,** with the reason, where its header leaves one of these doubts:

- Two names are as likely as each other, such as `Low` and `Outdoor Low`, or `Shed Min Temp` and
  `Orchard Low`.
- The low and the high name different places, or one under cover, such as a greenhouse or a tunnel.
- The low and the high state both scales between them.
- Two columns are as likely to be the date, and they disagree.
- A second header, partway down, changes the columns or the scale.

**The scale** is the one in the name of the low or the high, or on a line of units just below, or
else a guess. She can overrule it. A few winter days in °F look like °C, so where fewer than 365
rows name no scale and would be guessed as °C, they're read in the scale that the page is showing.
Rows with no date or no believable high don't count toward the 365. These spellings are understood,
in capitals or not:

| °C | °F | As in |
|-|-|-|
| `°C`, `℃`, `C`, `degC`, `degrees C` | `°F`, `℉`, `F`, `degF`, `degrees F` | `low ℉`, `Low (F)`, `tmin_f`, `MinTempF` |
| `Celsius`, `Celcius`, `Centigrade` | `Fahrenheit`, `Farenheit`, `Fahr` | `Min Temp (Celsius)` |

A letter that labels a place, as in `Plot C`, `Plot-C` or `plot_c_min_temp`, isn't a scale. That's
one just after area, bed, block, plot, row, site or zone. So is one after channel, field, garden,
probe, sensor or station, unless it is the name's last character. Any other lone C or F is taken for
a scale.

### Undo

All of this is only tested.

- She has ten seconds to undo removing a sowing or a variety, or adding to, correcting, replacing or
  forgetting her temperatures.
- Undo gives back exactly the record that she had, and doesn't go back to a made-up place. It brings
  back a variety along with its sowings.
- It never overwrites temperatures or a sowing that were given since, or brings back a sowing whose
  variety has gone. It says when it hasn't.

## Limits

**The catalog's figures are estimates.** Each warmth total is a typical packet's days, times the
warmth of a day in the kind of place where those are counted. The base and killing temperatures are
rules of thumb for each crop. None was checked against real plants, and rain, soil and day length
aren't modeled.

The seasons have these limits:

- A year that's left out takes its frost with it, so a gap can make a variety look safer. A year
  with no usable reading at all is left out without being named.
- The first demand is 4 of 5. On four seasons it shows as "Every year", and it loosens when a fifth
  is added.
- A grower can't choose when her year starts. It's worked out from all of her readings, even in
  years that are left out. So near the equator one stray reading can turn it, and change which years
  are complete. In the south, one January to December counts as no season.
- Where it never freezes, a late sowing is called "too cool" only because the year ends.
- Years that haven't happened aren't refused. Dates up to 2200 count as past seasons.

Reading a file has these:

- Some faults in a file can hide a frost: a dropped or stray comma that moves a line's numbers into
  other columns, a mark for no reading that's a believable temperature (99.9 °F), and a change of
  scale partway that no header announces.
- Columns are known by a list of words, which are mostly English. A lone pair such as
  `Shed Min Temp` and `Shed Max Temp` is taken for the garden's, and the preview names it. Beside
  such a pair, the low or high of something that isn't on the list gets the file refused.
- Some good names aren't read. `Orchard Low` doesn't say that it's a temperature. `NightTimeMinTemp`
  and `Min Temp Wind Farm` are taken for a time and a wind, and `Min Temp °C (Orchard F)` seems to
  state both scales. To mend any of these, or the refusal above, rename the right columns to `low`
  and `high`, with their scale if they had one, as in `low °C`.
- With no header, the high is whichever column is usually the larger, and even one row decides that.
  So `2023-12-25,10,0`, which has lost its minus, is read as 0 °C to 10 °C.
- While the page shows °F, one blank high is enough to get a year in °C read as °F, unless its
  header states the scale.
- Where no date in a file settles the order, 5/6/2026 is read as 5 June. The preview says so.

Her record has these:

- Readings have to agree to 1/90 °C. The same days from another source, or rounded in the other
  scale, will mostly disagree with her record, so she should add only the days that it lacks.
- For a date with no reading, it keeps just the lowest and highest of the lows, and of the highs. So
  those are what the preview shows, and not each line that she gave.
- A record that an older version of the page saved has only its readings, and not the lines that
  were skipped or disputed. So a date that it lacks takes the next reading that's added. Going back
  to that version forgets the disputes in the same way.
- The browser has the only copy of her data, and the downloads can't be read back in. If that copy
  is damaged, fails one of the checks above, or is saved over by another page on the same site, the
  page uses its defaults and doesn't say so. A sowing whose variety was lost in that way isn't shown
  or counted until she adds the variety again.

The controls have these:

- An Undo that's refused is used up, so what it would have brought back is gone.
- The arrows on the date's handle aren't steps. A press on one moves the date to the day under the
  pointer, which on a phone can be weeks away.
- A variety's form refuses days such as `60-70` without saying why. It needs one whole number, from
  1 to 365.

## The code

| In site/src | What's there |
|-|-|
| weather/parsing/ | It makes rows of a file's text, starting in parse.stet. The words that a column's name may have are all in vocabulary.stet, and candidates.stet says how a name is judged. |
| weather/ | It judges those rows and joins her files into one record, with claims. It also has the made-up years, and writes the example file. |
| rules/ | It has warmth, frost, reliability, the catalog and the plan, as plain functions with claims. |
| state/ | It has what's saved, and in derived.stet all that follows from that. |
| views/ | It draws the page, whose styles are in site/style.css and site/styles. |

Each module's tests are beside it. The page's tests work it through driver.tests, and take their
weather from farm.tests. state/derived.tests compares the page with the model in model.tests. That
model and the spec functions are kept apart from the code that they check, so that one slip can't
change both.

The page uses Stet's look, data table, tabs, dialogs, toasts, uploads and icons. It leaves these:

- The range slider has two thumbs. The sowing date has one, and lies over a chart.
- The data table's cards for phones made each row twice as tall, so the style sheet folds the rows.
- The year by year list isn't a data table, since it labels the rows of a chart.
- The plan's sowings are a data table, folded in the same way. Its jobs and losses are plain lists,
  since each entry is a sentence.
- Menus and comboboxes would add nothing to the five short selects. The browser's date field needs a
  year, which a sowing doesn't have.
