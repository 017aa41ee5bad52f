import test_tabs { css, open_tab }

with test_tabs

test "the globe has day on its left and night on its right" {
  tab = open_tab("/")
  globe = tab.bounding_box(css(".globe"))
  day = tab.color_at(css(".globe"), globe.width / 2.0 - 200.0, globe.height / 2.0)
  night = tab.color_at(css(".globe"), globe.width / 2.0 + 200.0, globe.height / 2.0)
  expect day.r > 150 and night.r < 50 and night.b > night.r
}

test "the page fits a phone, a tablet and a laptop" {
  tab = open_tab("/")
  tab.resize(each(360, 720, 900, 1180), 700)
  expect not tab.overflows_horizontally(css("html"))
  expect not tab.overflows_horizontally(css(".bridge"))
}

test "pressing things at random breaks nothing" {
  set_time_limit(120s)
  tab = open_tab("/")
  tab.set_frame_rate(4)
  tab.run_random_steps(60)
  expect tab.count(css("canvas")) == 3
}

test "the keyboard can reach every tooltip" {
  tab = open_tab("/")
  expect tab.count(css("[data-tip]")) > 0
  expect tab.count(css("[data-tip]:not(:enabled, [tabindex='0'])")) == 0
}
