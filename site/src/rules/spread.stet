// How the homes' riding times are spread, in bands of half a minute.
import ./survey { Tally, TimedHome, Verdict }

pub const bands_a_minute = 2

// The last band has every home that's over 15 minutes away, or can't be reached.
pub const band_count = 15 * bands_a_minute + 1

// A band includes its upper end, as the promise does, so that the promise never cuts one in two.
fn band_of(seconds: Int?) -> Int {
  ride = seconds else return band_count - 1
  ((ride - 1) / (60 / bands_a_minute)).clamp(0, band_count - 1)
}

pub proof fn promise_falls_between_bands(seconds: Int?, promise: survey.Minutes) {
  require (seconds else 0) >= 0
  claim survey.is_on_time(seconds, promise) == (band_of(seconds) < promise * bands_a_minute)
}

pub fn by_band(homes: [TimedHome], verdicts: [Verdict]) -> List<Tally> {
  require homes.size == verdicts.size

  var bands = List.filled(band_count, List<Verdict>())
  for index, home in homes { bands[band_of(home.seconds)].push(verdicts[index]) }
  bands.map(band => Tally.of(band))
}

expect [some(0), some(30), some(31), some(900), some(901), none].map(band_of)
  == [0, 0, 1, 29, 30, 30]
