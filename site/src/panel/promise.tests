import test_tabs { BrowserTab, css, open_tab }
import ../rules/plan { Plan }
import ../testing/judging { expect_homes_judged, expected_verdicts }
import ../testing/model { expected_seconds }

with test_tabs

test "a new promise judges the homes again, and can be undone" {
  tab = open_tab("/")
  tab.type("Longest ride, in minutes", "8")
  expect tab.is_visible("8 minutes")
  expect_homes_judged(tab, Plan { ..Plan(1), promise: 8 })
  tab.click("Undo")
  expect tab.value("Longest ride, in minutes") == "5"
  expect_homes_judged(tab, Plan(1))
}

fn bar_height(tab: BrowserTab, band: Int, verdict: Verdict) -> F64 {
  selector = css(".bar:nth-of-type({band + 1}) .{verdict.name}")
  if tab.count(selector) == 0 { return 0.0 }
  tab.attribute(selector, "height")?.to_float() else panic("a bar has a height")
}

test "each part of the chart is as tall as its share of the homes" {
  tab = open_tab("/")
  times = expected_seconds(Plan(1))
  var counts = List.filled(31, [0, 0, 0, 0])
  for index, verdict in expected_verdicts(tab, Plan(1)) {
    seconds = times[index] else 9999
    counts[min(max(seconds.ceil_div(30), 1), 31) - 1][Int(verdict)] += 1
  }

  tallest = F64(counts.map(band => band.sum()).max() else 1)
  for band, row in counts {
    for verdict in Verdict.all {
      expect (bar_height(tab, band, verdict) - 56.0 * F64(row[Int(verdict)]) / tallest).abs() < 0.01
    }
  }

  expect tab.attribute(css(".chart .promise"), "d")?.starts_with("M100") == true
}
