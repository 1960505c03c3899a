import test_tabs { css, open_tab }
import ./helpers { drawn_points, expect_homes_judged }
import ./rules/plan { Plan }

with test_tabs

test "the page opens on a town whose homes are marked by their rides" {
  tab = open_tab("/")
  expect tab.texts(css(".town-name")) == ["Everbridge"]
  expect_homes_judged(tab, Plan(1))
  expect drawn_points(tab, ".homes .late").size > 50
  expect drawn_points(tab, ".homes .missed").size > 50
}

test "the zone's area is that of its circle, and its homes are counted" {
  tab = open_tab("/")
  verdicts = helpers.expected_verdicts(tab, Plan(1))
  inside = verdicts.count(verdict => verdict is :served | :late)
  times = helpers.expected_seconds(Plan(1))
  cut_off =
    List.filled_by(times.size, i => times[i] is none and verdicts[i] == :late).count(it => it)
  expect tab.texts(css(".coverage")) == [
    "The zone covers 4.5 km² and {inside} homes. No route reaches {cut_off} of them, which always count as slow.",
  ]
}
