import test_tabs { css, open_tab }
import ./helpers { drawn_points, expect_homes_judged }
import ./rules/plan { Plan }

with test_tabs

test "the page opens on a town whose homes are marked by their rides" {
  tab = open_tab("/")
  expect tab.texts(css(".town-name")) == ["Everbridge"]
  expect_homes_judged(tab, Plan(1))
  expect drawn_points(tab, ".homes .late").size > 50
  expect drawn_points(tab, ".homes .missed").size > 50
}
