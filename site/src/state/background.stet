// Runs a slow search without holding up the page, where that's possible.
import worker

// A worker's script may fail to load at any time, as when the connection has gone. The page then
// does the search itself, which takes it a fraction of a second, or two for the largest zone.
pub fn run<R: Owned + Copy>(search: pure fn() -> R uses nothing) -> R {
  (await worker.run(search)) else search()
}
