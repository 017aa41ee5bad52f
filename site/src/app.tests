import test_tabs { css, open_tab }

with test_tabs

test "the globe has day on its left and night on its right" {
  tab = open_tab("/")
  globe = tab.bounding_box(css(".globe"))
  day = tab.color_at(css(".globe"), globe.width / 2.0 - 200.0, globe.height / 2.0)
  night = tab.color_at(css(".globe"), globe.width / 2.0 + 200.0, globe.height / 2.0)
  expect day.r > 150 and night.r < 50 and night.b > night.r
}
