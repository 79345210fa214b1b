# Seeds That Ripen in Time

A seed catalog that keeps only the varieties that past seasons would have ripened before the frost.
It's a web page with no server, written in Stet. Stet's pages are experimental, and this one has
only been tried in Chromium.

## Using it

1. Pick one of three made-up places, each with twenty years of weather, or press **Use my own** and
   give a CSV file of daily lows and highs.
2. Drag the sowing date along the calendar. The arrow keys move it by a day, and Page Up and Page
   Down by a week.
3. Set how many seasons a variety must have ripened in. The rest go to the **Too risky** shelf.
4. Pick a variety to see it year by year. You can add your own from their packets, and download the
   list of those that are kept.

Your temperatures, varieties and choices are saved in your browser, and sent nowhere.

A file needs a date, a low and a high for each day, in °C or °F. The columns are found by names such
as `low`, `TMIN` or `Min Temp`, and a file of just those three needs no header. Dates need a
four-digit year. You're shown what was read, and what wasn't, before it's used.

    stet run --watch    # serves the page, and needs Node 22.15 or later
    stet prove          # proves the claims
    stet test           # runs the tests, many of them in Chromium
    stet release        # writes the site to site/dist

## The rules

From [the brief](SPEC.md):

- A season is a success only if the variety reaches its warmth total before a frost that would kill
  it.
- Reliability is a whole count of seasons, and a year with missing readings is left out of both
  numbers.

Where the brief is silent:

- A day's warmth is the mean of its low and high, less the crop's base, and never below zero. The
  low and the high are each capped at 30 °C first.
- A low at or below the crop's killing temperature kills, from the day of sowing to the day of the
  harvest, including both. A seed that's still underground gets no allowance.
- One missing day leaves a year out, even in midwinter. A reading counts as missing if it's
  unreadable, is outside −70 °C to 60 °C, has its low above its high, or disagrees with another for
  the same date. Gaps are never filled in.
- A year runs from January to December, or from July to June where January is the warmer month. A
  crop that's still unripe at its end has failed, so nothing overwinters.
- The sowing window is every date that meets the demand. It can be in several pieces.
- The harvest spread covers only the seasons that ripened.
- With a longer or shorter record, the demand keeps its share, rounded up to whole seasons.

**The catalog's figures are estimates.** Each warmth total is a typical packet's days, times the
warmth of a day in the kind of place where those are counted. The base and killing temperatures are
rules of thumb for each crop. None was measured, and rain, soil and day length aren't modeled.

## What's proved

These hold for any weather, variety, sowing date and demand. The claims are in site/src/rules.

- A season is called ripe exactly when the total is reached with no killing night from sowing to
  harvest. The harvest is on the first day with enough warmth, and a frost that's blamed is the
  first that could kill. (growth.stet)
- The seasons that are counted are exactly those with no missing day, and each of their dates holds
  the reading that was given for it. (history.stet)
- In "15 of 18", 18 is the number of those seasons and 15 is the number that ripened. (trial.stet)
- A variety is kept exactly when it ripened at least once, and in at least the share of seasons
  that's demanded. Each variety is on one of the two shelves. (trial.stet)
- A date is in the sowing window exactly when a sowing on it would be kept. (reliability.stet,
  trial.stet)
- The harvest spread covers every harvest, and its dates are those of real ones. (trial.stet)
- A sowing that fell short is never put at 100%. (growth.stet)

## What's only tested

- The formula for a day's warmth. The proofs above take it as given, and only bound it.
- Reading files, converting °F and the calendar's dates.
- Finding which years there are and which hemisphere they're from, and that a day which has a
  reading is never marked as missing.
- The "typical" harvest date and the days that a variety takes "here", the best date that's offered,
  the two hills on the calendar, and whether a frost is called late or early.
- All that the page shows and does. Its tests load a small farm (site/src/farm.tests), and compare
  the counts, dates and chart shapes with answers that were worked out by hand.

## The code

| In site/src | |
|-|-|
| rules/ | Warmth, frost, reliability and the catalog, as plain functions with claims |
| weather/ | The made-up years, and reading and writing CSV |
| state/ | What's saved, and what follows from it |
| views/ | The page, whose styles are in site/style.css and site/styles |

The page uses Stet's look, data table, tabs, dialogs, toasts, uploads and icons. It leaves these:

- The range slider has two thumbs. The sowing date has one, and lies over a chart.
- The data table's cards for phones made each row twice as tall, so the style sheet folds the rows.
- The year by year list isn't a data table, since it labels the rows of a chart.
- Menus and comboboxes would add nothing to the three short selects.
