import test_tabs { BrowserTab, css, open_blank_tab, open_tab }
import ../driver { pixel_of, use_weather }
import ../model { random_history }

with test_tabs

const slider = "Sowing date"

fn sowing_date(tab: BrowserTab) -> Text { tab.texts(css(".controls .handle")).join("") }

test "the keys move the date by a day or a week, and stop at the ends of the year" {
  tab = open_tab("/")
  steps = [
    ("right", "25 May"), ("pagedown", "18 May"), ("left", "17 May"), ("home", "1 Jan"),
    ("left", "1 Jan"), ("end", "31 Dec"), ("pageup", "31 Dec"), ("down", "30 Dec"),
    ("alt+left", "30 Dec"), ("up", "31 Dec"),
  ]

  for (key, date) in steps {
    tab.press_in(slider, key)
    expect sowing_date(tab) == date
  }

  expect tab.attribute(slider, "aria-valuenow") == "365"
}

test "the date follows a drag, even past the edge, and stays where it's let go" {
  tab = open_tab("/")
  tab.point_at(slider, pixel_of(tab, 100), 40.0)
  expect sowing_date(tab) == "24 May"
  tab.pointer_down()
  expect sowing_date(tab) == "10 Apr"
  tab.point_at(slider, -10.0, 40.0)
  expect sowing_date(tab) == "1 Jan"
  tab.point_at(slider, pixel_of(tab, 182), 40.0)
  tab.pointer_up()
  tab.point_at(slider, pixel_of(tab, 300), 40.0)
  expect sowing_date(tab) == "1 Jul"

  line = tab.bounding_box(css(".controls .sowing-line"))
  expect (line.x + line.width / 2.0 - tab.bounding_box(slider).x - pixel_of(tab, 182)).abs() < 1.0
}

test "a right click leaves the date alone" {
  tab = open_tab("/")
  tab.right_click(slider)
  expect sowing_date(tab) == "24 May"
}

test "Escape gives up a drag" {
  tab = open_tab("/")
  tab.point_at(slider, pixel_of(tab, 100), 40.0)
  tab.pointer_down()
  tab.press("escape")
  tab.point_at(slider, pixel_of(tab, 200), 40.0)
  tab.pointer_up()
  expect sowing_date(tab) == "24 May"
}

test "a second finger is ignored, and a touch that's canceled puts the date back" {
  tab = open_blank_tab()
  tab.add_touch_screen()
  tab.visit("/")
  tab.finger_down(slider, pixel_of(tab, 100), 40.0)
  tab.finger_down(slider, pixel_of(tab, 200), 40.0, finger: 2)
  expect sowing_date(tab) == "10 Apr"
  tab.cancel_touch()
  expect sowing_date(tab) == "24 May"
}

test "every chart's months are as wide as their days, and start in July in the south" {
  tab = open_tab("/")
  use_weather(tab, random_history(1, 1, is_southern: true).csv())
  expect tab.attribute(css(".controls .month-lines"), "d")
    == [31, 62, 92, 123, 153, 184, 215, 244, 275, 305, 336].map(day => "M{day} 0V1").join("")

  tab.click(css("[role=tab]", showing: "Too risky"))
  for (position, initial, days) in [(1, "J", 31), (3, "S", 30), (8, "F", 29)] {
    in_strip = css(".varieties tbody tr:first-child .initials span:nth-child({position})")
    expect tab.attribute(in_strip, "data-initial") == initial
    for month in [in_strip, css(".controls .month-names span:nth-child({position})")] {
      expect tab.attribute(month, "style") == "flex-grow: {days};"
    }
  }
}
