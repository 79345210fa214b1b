import test_tabs { BrowserTab, css, open_blank_tab, open_tab }
import time
import ../driver {
  add_sowing, jobs_shown, move_date, names_shown, open_farm, plan_headline, show_catalog, show_plan,
  sowings_shown, use_weather,
}
import ../farm { farm_rows, rows, southern_rows }

with test_tabs

fn three_sowings() -> BrowserTab {
  tab = open_farm()
  add_sowing(tab, "Moskvich", "1 Jun")
  add_sowing(tab, "Provider", "1 Jun")
  add_sowing(tab, "Sugar Ann", "1 Apr")
  tab
}

fn whole_plan(tab: BrowserTab) -> List<Text> { tab.texts(css(".plan")) }

test "what she saved before there were plans opens with an empty one, which says how to begin" {
  tab = open_blank_tab()
  tab.store(:local, "choices", `{"sown":152,"picked_id":"pea/Mine"}`)
  tab.store(
    :local,
    "varieties",
    `{"varieties":[{"name":"Mine","crop":"pea","packet_days":1,"total":1}]}`,
  )
  tab.visit("/")
  tab.click("My plan (0)")
  expect tab.has_text(css(".plan"), "press “Add to my plan”")
  expect not tab.has_text(css(".plan"), " of ")
  tab.click("Go to the catalog")
  tab.click("Add to my plan")
  expect tab.is_visible("Planned for 1 Jun.")
  tab.click("See my plan")
  expect sowings_shown(tab) == ["Mine, Sow 1 Jun, 18 of 18"] and tab.is_focused("My plan (1)")
}

test "sowings are listed by date and then by crop, each with its count and its harvests" {
  tab = three_sowings()
  expect sowings_shown(tab) == [
    "Sugar Ann, Sow 1 Apr, 4 of 4",
    "Provider, Sow 1 Jun, 4 of 4",
    "Moskvich, Set out 1 Jun, 4 of 4",
  ]
  expect tab.texts(css(".sowings .harvest-text"))
    == ["Ripe 6 May", "Ripe 20 Jul – 4 Aug", "Ripe 8 Aug – 23 Aug"]
  expect tab.texts(css(".sowings .typical"))
    == ["Typically 6 May", "Typically 20 Jul", "Typically 8 Aug"]
  expect plan_headline(tab) == "Everything ripened in 4 of 4 seasons"
  expect tab.count(css(".setbacks")) == 0
}

test "the catalog's date, the scale and a reload change nothing in the plan" {
  tab = three_sowings()
  before = whole_plan(tab)
  show_catalog(tab)
  move_date(tab, 100)
  tab.click("°F")
  show_plan(tab)
  expect whole_plan(tab) == before
  tab.reload()
  show_plan(tab)
  expect whole_plan(tab) == before
}

test "a sowing that's too risky is added, and a date that it already has is refused" {
  tab = open_farm()
  add_sowing(tab, "Provider", "1 Jun")
  add_sowing(tab, "Provider", "24 May")
  add_sowing(tab, "Provider", "1 Jun")
  expect tab.is_visible(
    "Provider is already in your plan on 1 Jun, and can't have the same date twice."
  )
  expect sowings_shown(tab)
    == ["Provider, Sow 24 May, 3 of 4, Too risky", "Provider, Sow 1 Jun, 4 of 4"]
}

test "two tabs add to one plan, but not the same sowing twice" {
  (one, other) = (open_tab("/"), open_tab("/"))
  one.click("Add to my plan")
  other.click("Add to my plan")
  expect other.has_text(css(".toasts"), "Moskvich is already in your plan on 24 May")
  add_sowing(other, "Ace", "24 May")
  one.click("My plan (2)")
  expect one.texts(css(".sowings .name")) == ["Ace", "Moskvich"]
}

test "in the south the dates stay and the figures change, and back on the farm it's as before" {
  tab = open_farm()
  add_sowing(tab, "Provider", "1 Jun")
  add_sowing(tab, "Provider", "1 Oct")
  expect sowings_shown(tab)
    == ["Provider, Sow 1 Jun, 4 of 4", "Provider, Sow 1 Oct, 0 of 4, Too risky"]
  before = whole_plan(tab)
  use_weather(tab, southern_rows(), file: "south.csv")
  expect sowings_shown(tab)
    == ["Provider, Sow 1 Oct, 2 of 2", "Provider, Sow 1 Jun, 0 of 2, Too risky"]
  expect tab.texts(css(".sowings .harvest-text")) == ["Ripe 19 Nov", "No harvest"]
  expect tab.texts(css(".sowings .offer")) == ["Move to 12 Mar"]
  expect plan_headline(tab) == "Everything ripened in 0 of 2 seasons"
  expect tab.texts(css(".setbacks dt")) == ["2021–22", "2022–23"]
  use_weather(tab, farm_rows(), file: "farm.csv")
  expect whole_plan(tab) == before
}

// The catalog's date keeps its place in the year, so 24 May has become 22 November.
test "a sowing that's added in the south has the date that the catalog showed" {
  tab = open_tab("/")
  use_weather(tab, southern_rows(), file: "south.csv")
  expect tab.attribute("Sowing date", "aria-valuetext") == "22 November"
  tab.click("Add to my plan")
  tab.type("Weather", "A cool valley (made up)")
  show_plan(tab)
  expect sowings_shown(tab) == ["Moskvich, Set out 22 Nov, 0 of 18, Too risky"]
}

test "the catalog keeps its search while she looks at the plan" {
  tab = open_tab("/")
  tab.type(css(".catalog input[type=search]"), "beet")
  show_plan(tab)
  expect not tab.is_visible("Early Wonder")
  show_catalog(tab)
  expect names_shown(tab) == ["Early Wonder", "Lutz Green Leaf"]
}

test "two sowings that each ripen in 3 of 4 ripen together in 2, and the losses are named" {
  tab = open_farm()
  add_sowing(tab, "Provider", "24 May")
  add_sowing(tab, "Provider", "1 Aug")
  expect sowings_shown(tab)
    == ["Provider, Sow 24 May, 3 of 4, Too risky", "Provider, Sow 1 Aug, 3 of 4, Too risky"]
  expect tab.texts(css(".risky-count")) == ["2 sowings, with 2 too risky"]
  tab.type("Seasons that must ripen", "3")
  expect sowings_shown(tab) == ["Provider, Sow 24 May, 3 of 4", "Provider, Sow 1 Aug, 3 of 4"]
  expect tab.texts(css(".risky-count")) == ["2 sowings"]
  expect plan_headline(tab) == "Everything ripened in 2 of 4 seasons"
  expect tab.texts(css(".setbacks :is(dt, dd)")) == [
    "2021",
    "Frost on 31 May: Provider (bean, 24 May)",
    "2022",
    "Frost on 10 Sep: Provider (bean, 1 Aug)",
  ]
}

// A day gives a tender crop one degree-day, and the only frost is on 30 June.
test "a season's losses are grouped by their causes" {
  tab = open_tab("/")
  use_weather(tab, rows(2025, 2025, date => {
    if (date.month, date.day) == (6, 30) { "0,13" } else { "9,13" }
  }))

  add_sowing(tab, "Moskvich", "24 May")
  add_sowing(tab, "Provider", "1 Jun")
  add_sowing(tab, "Provider", "2 Jul")
  expect plan_headline(tab) == "Everything ripened in 0 of 1 season"
  expect tab.texts(css(".setbacks dd")) == [
    "Frost on 30 Jun: Moskvich (tomato, 24 May) and Provider (bean, 1 Jun)",
    "Too cool: Provider (bean, 2 Jul)",
  ]
}

test "the jobs and the download follow the sowings" {
  tab = three_sowings()
  expect jobs_shown(tab) == [
    "1 Apr: Sow Sugar Ann",
    "20 Apr: Start Moskvich indoors",
    "1 Jun: Sow Provider",
    "1 Jun: Set out Moskvich",
  ]

  tab.click("Download my plan")
  expect tab.downloads()[0].text().lines() == [
    "Crop,Variety,Start indoors,Outdoors,Seasons ripe,Seasons counted,Sure enough,Earliest harvest,Typical harvest,Latest harvest",
    "Pea,Sugar Ann,,1 Apr,4,4,yes,6 May,6 May,6 May",
    "Bean,Provider,,1 Jun,4,4,yes,20 Jul,20 Jul,4 Aug",
    "Tomato,Moskvich,20 Apr,1 Jun,4,4,yes,8 Aug,8 Aug,23 Aug",
  ]
}

test "a start in the year before comes first, and a sowing that never ripened has blank harvests" {
  tab = open_farm()
  add_sowing(tab, "Golden Acre", "1 Apr")
  add_sowing(tab, "Ace", "15 Feb")
  add_sowing(tab, "Red Norland", "25 Feb")
  expect jobs_shown(tab) == [
    "21 Dec, the year before: Start Ace indoors",
    "15 Feb: Set out Ace",
    "25 Feb: Start Golden Acre indoors",
    "25 Feb: Plant Red Norland",
    "1 Apr: Set out Golden Acre",
  ]

  tab.click("Download my plan")
  expect tab.downloads()[0].text().lines()[1..] == [
    `Pepper,Ace,"21 Dec, the year before",15 Feb,0,4,no,,,`,
    "Potato,Red Norland,,25 Feb,0,4,no,,,",
    "Cabbage,Golden Acre,25 Feb,1 Apr,4,4,yes,21 May,21 May,21 May",
  ]
}

test "in the south, it's a start before July that's in the year before" {
  tab = open_tab("/")
  add_sowing(tab, "Ace", "15 Feb")
  add_sowing(tab, "Moskvich", "1 Aug")
  use_weather(tab, southern_rows(), file: "south.csv")
  expect jobs_shown(tab) == [
    "20 Jun, the year before: Start Moskvich indoors",
    "1 Aug: Set out Moskvich",
    "21 Dec: Start Ace indoors",
    "15 Feb: Set out Ace",
  ]
}

test "no date in the plan has a space that a line could break at" {
  tab = open_farm()
  add_sowing(tab, "Ace", "15 Feb")
  add_sowing(tab, "Provider", "10 Jul")
  add_sowing(tab, "Provider", "24 May")
  tab.click("Remove Provider on 24 May")
  tab.click("Change Provider on 10 Jul")
  for part in [".sowings", ".jobs", ".setbacks", ".toasts", "dialog"] {
    expect tab.has_text(css(part), "\u{a0}")
    for month in time.month_names {
      for digit in 0..10 {
        expect not tab.has_text(css(part), "{digit} {month.first_bytes(3)}")
      }
    }
  }
}

test "a job's crop is on a line of its own" {
  tab = open_tab("/")
  add_sowing(tab, "Provider", "10 Jul")
  (job, crop) = (tab.bounding_box(css(".job")), tab.bounding_box(css(".jobs small")))
  expect tab.texts(css(".jobs small")) == ["Bean"] and crop.y >= job.y + job.height
}

test "the plan fits every screen, and on a phone a variety's sheet leads to it" {
  tab = open_tab("/")
  add_sowing(tab, "King of the North", "1 Feb")
  add_sowing(tab, "Northern Pickling", "1 May")
  show_catalog(tab)
  tab.resize(360, 740)
  tab.click("Provider")
  tab.click(css("dialog button", text: "Add to my plan"))
  tab.click(css("dialog button", text: "See my plan"))
  expect tab.count(css("dialog")) == 0 and tab.is_focused("My plan (3)")
  expect 0.0 < tab.bounding_box(css(".plan .headline")).y < 400.0
  for width in [360, 780, 1160, 1440] {
    tab.resize(width, 740)
    expect not tab.overflows_horizontally(css("html"))
    expect not tab.overflows_horizontally(css(".sowings"))
  }
}

test "random use of a plan never makes the page panic" {
  set_time_limit(120s)
  three_sowings().run_random_steps(60)
}
