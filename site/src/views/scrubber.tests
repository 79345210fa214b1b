import test_tabs { BrowserTab, css, open_blank_tab, open_tab }

with test_tabs

const slider = "Sowing date"

fn sowing_date(tab: BrowserTab) -> Text { tab.texts(css(".planner .handle")).join("") }

fn pixel_of(tab: BrowserTab, day: Int) -> F64 {
  tab.bounding_box(slider).width * (F64(day) + 0.5) / 366.0
}

test "the keys move the date by a day or a week, and stop at the ends of the year" {
  tab = open_tab("/")
  steps = [
    ("right", "25 May"), ("pagedown", "18 May"), ("left", "17 May"), ("home", "1 Jan"),
    ("left", "1 Jan"), ("end", "31 Dec"), ("pageup", "31 Dec"),
  ]

  for (key, date) in steps {
    tab.press_in(slider, key)
    expect sowing_date(tab) == date
  }
}

test "the date follows a drag, even past the edge, and stays where it's let go" {
  tab = open_tab("/")
  tab.point_at(slider, pixel_of(tab, 100), 40.0)
  expect sowing_date(tab) == "24 May"
  tab.pointer_down()
  expect sowing_date(tab) == "10 Apr"
  tab.point_at(slider, -10.0, 40.0)
  expect sowing_date(tab) == "1 Jan"
  tab.point_at(slider, pixel_of(tab, 182), 40.0)
  tab.pointer_up()
  tab.point_at(slider, pixel_of(tab, 300), 40.0)
  expect sowing_date(tab) == "1 Jul"

  line = tab.bounding_box(css(".planner .sowing-line"))
  expect (line.x + line.width / 2.0 - tab.bounding_box(slider).x - pixel_of(tab, 182)).abs() < 1.0
}

test "a right click leaves the date alone" {
  tab = open_tab("/")
  tab.right_click(slider)
  expect sowing_date(tab) == "24 May"
}

test "Escape gives up a drag" {
  tab = open_tab("/")
  tab.point_at(slider, pixel_of(tab, 100), 40.0)
  tab.pointer_down()
  tab.press("escape")
  tab.point_at(slider, pixel_of(tab, 200), 40.0)
  tab.pointer_up()
  expect sowing_date(tab) == "24 May"
}

test "a second finger is ignored, and a touch that's canceled puts the date back" {
  tab = open_blank_tab()
  tab.add_touch_screen()
  tab.visit("/")
  tab.finger_down(slider, pixel_of(tab, 100), 40.0)
  tab.finger_down(slider, pixel_of(tab, 200), 40.0, finger: 2)
  expect sowing_date(tab) == "10 Apr"
  tab.cancel_touch()
  expect sowing_date(tab) == "24 May"
}
