// How many homes change sides at each corner limit, for the chart and for Exact with.
import ../town/town { Home }
import ./corner_limit { all_limits, fewest_corners }
import ./drafting { Draft, count_changed, count_unlike }
import ./grid { DecimalPlaces }
import ./region { Region }
import ./rounding { round_best }

// A count for each of `all_limits`, once the corners are rounded. The drafts have to be this
// zone's, since one that needs no rounding isn't counted again.
pub fn changed_counts(
  drafts: [Draft],
  decimals: DecimalPlaces,
  zone: Region,
  homes: [Home],
) -> List<Int> {
  claim result.size == 78
  claim if every it in drafts { it.changed_count == count_changed(it.region, zone, homes) } {
    every step, count in result {
      if round_best(drafts, step + 3, decimals, zone, homes) returns found {
        found is some(region) and count == count_changed(region, zone, homes)
      }
    }
  }

  in_zone = homes.map(home => zone.includes(home.place))
  all_limits.map(limit => {
    region = round_best(drafts, limit, decimals, zone, homes)
      else panic("the last draft is a triangle, which has room to be rounded")
    drafts.first_where(it => it.region == region)?.changed_count
      else count_unlike(region, homes, in_zone)
  })
}

// The lowest limit at which no home changes sides, given the counts at each.
pub fn fewest_exact(counts: [Int]) -> Int? {
  claim if result is some(limit) { counts.get(limit - 3) == 0 }
  claim every step, count in counts {
    if count == 0 { result is some(limit) and limit <= step + 3 }
  }

  counts.find(0).map(index => fewest_corners + index)
}
