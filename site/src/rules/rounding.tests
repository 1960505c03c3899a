import math { tau }
import random
import ../testing/model { is_within, lies_on }
import ./curve { Curve }
import ./drafting { draft }
import ./geometry { twice_area }
import ./polygon { Polygon, at, choose, drafted, pulled_about, solid, square }
import ./tradeoff { changed_counts }
import ./zone { Zone }

// A longitude and a latitude, in millionths of a degree.
fn degrees(east: Int, north: Int) -> Point { Point { x: east, y: 27_000 - north } }

test "every ring is rounded, and neighbors that come together are one corner" {
  ring = [degrees(10, 10), degrees(490, 0), degrees(510, 20), degrees(0, 480), degrees(-20, 30)]
  triangle = [degrees(0, 0), degrees(500, 0), degrees(0, 500)]
  (exact, expected) =
    (Region { outer: ring, holes: [ring] }, Region { outer: triangle, holes: [triangle] })
  expect rounded(exact, 4) == expected and rounded(exact, 5) == exact
  expect grid.has_corners(expected, 4)
    and not grid.has_corners(Region { ..expected, holes: [ring] }, 4)
}

fn homes_at(places: [Point]) -> List<Home> {
  places.map(place => Home { address: "{place.x} {place.y}", place, spot: 0 })
}

fn ring_of(corners: [(Int, Int)]) -> List<Point> { corners.map(((x, y)) => Point { x, y }) }

// The zone itself is the only draft.
fn at_four_places(zone: Region, homes: [Home]) -> Polygon {
  choose([Draft { region: zone, changed_count: 0 }], 80, 4, zone, homes) else panic("it has room")
}

test "a home that changes sides only by rounding is listed" {
  zone = solid(ring_of([(40, 0), (40, 1000), (1040, 1000), (1040, 0)]))
  homes = homes_at(ring_of([(20, 500), (500, 500), (1020, 500)]))
  polygon = at_four_places(zone, homes)
  expect polygon.region.outer == ring_of([(0, 0), (0, 1000), (1000, 1000), (1000, 0)])
  expect polygon.added == homes[..1] and polygon.dropped == homes[2..]
}

test "where rounding would put an edge on a home, one corner goes to its next nearest point" {
  zone = solid(ring_of([(40, 10), (10, 1010), (1010, 1010), (1010, 10)]))
  polygon = at_four_places(zone, homes_at(ring_of([(0, 500)])))
  expect polygon.region.outer == ring_of([(100, 0), (0, 1000), (1000, 1000), (1000, 0)])
}

test "so it does where a ring would be flat, or would touch itself or another" {
  box = [(0, 0), (0, 1000), (1000, 1000), (1000, 0)].list()
  (rings, from, to) = each(
    ([[(0, 0), (500, 40), (1000, 0)].list()].list(), (500, 40), (500, 100)),
    ([box[..2] + [(500, 40)] + box[2..]].list(), (500, 40), (500, 100)),
    ([box, [(40, 500), (500, 300), (500, 700)].list()].list(), (40, 500), (100, 500)),
    (
      [
        box,
        [(100, 500), (500, 300), (500, 700)].list(),
        [(540, 500), (800, 300), (800, 700)].list(),
      ].list(),
      (540, 500),
      (600, 500),
    ),
  )
  zone = Region { outer: ring_of(rings[0]), holes: rings[1..].map(ring => ring_of(ring)) }
  expect at_four_places(zone, []).region.rings()
    == rings.map(ring => ring_of(ring.map(it => if it == from { to } else { it })))
}

test "a ring that rounding turns inside out still goes the right way round" {
  zone = solid(ring_of([(0, 51), (500, 140), (1000, 151)]))
  polygon = at_four_places(zone, [])
  expect twice_area(zone.outer) < 0 and twice_area(polygon.region.outer) < 0
  expect polygon.region.outer == ring_of([(1000, 200), (500, 100), (0, 100)])
}

test "a draft that can't be rounded gives way to one with fewer corners" {
  zone = Region { outer: square, holes: [ring_of([(5010, 5010), (6010, 5010), (5010, 6010)])] }
  homes =
    homes_at(List.filled_by(25, i => Point { x: 4800 + 100 * (i % 5), y: 4800 + 100 * (i / 5) }))
  drafts = [Draft { region: zone, changed_count: 0 }, drafted(square, 4)]
  expect choose(drafts, 7, 5, zone, homes)?.region.holes == zone.holes
  polygon = choose(drafts, 7, 4, zone, homes) else panic("the square is within the limit")
  expect polygon.region.holes == [] and polygon.added.size == 4
}

// The smallest boundaries, whose curves have several corners to each step of 11 m.
fn tiny_zone(seed: Int) -> Zone {
  var rng = random.new(seed)
  start = at(18, 13).moved(20.0 * rng.float(), tau * rng.float())
  heading = tau * rng.float()
  bend = if seed % 2 == 0 { 2.0 } else { 0.2 }
  middle = start.moved(52.0, heading)
  Zone(Curve.through([start, middle, middle.moved(52.0, heading + bend)]) else panic("it's whole"))
}

test "a tiny or crowded zone gets a rounded polygon at every limit, with its rings in their places" {
  set_time_limit(120s)
  seed = each(0..8)
  zone = each(pulled_about(seed), tiny_zone(seed)).region()

  // These homes are all on the coarsest grid, and some are where corners would be rounded to.
  places = List.filled_by(80, i => at(9 + 2 * (i % 10), 5 + 2 * (i / 10)))
    + zone.rings().flat_map(ring => ring.chunks(24).map(chunk => grid.nearest(chunk[0], 4)))
  homes = homes_at(places)
  drafts = draft(zone, homes)
  for (decimals, step) in [(4, 100), (5, 10)] {
    counts = changed_counts(drafts, decimals, zone, homes)
    for limit in 3..=80 {
      polygon =
        choose(drafts, limit, decimals, zone, homes) else panic("there's no polygon of {limit}")
      expect polygon.changed_count() == counts[limit - 3]
      rings = polygon.region.rings()
      expect rings.all(ring => ring.all(it => it.x % step == 0 and it.y % step == 0))
      expect not rings.any(ring => places.any(place => lies_on(ring, place)))
      for index, hole in polygon.region.holes {
        others = polygon.region.holes[..index] + polygon.region.holes[index + 1..]
        expect twice_area(hole) > 0 and hole.all(it => is_within(rings[0], others, it))
      }

      // No hole is lost to rounding.
      expect polygon.region.holes.size == best_within(drafts, limit)?.region.holes.size
    }
  }
}
