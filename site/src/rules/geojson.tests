import ./region { Region }
import ./rounding

test "a polygon is written north up, closed, and with its changed homes" {
  corners = [Point { x: 0, y: 27_000 }, Point { x: 36_001, y: 27_005 }, Point { x: -7, y: 0 }]
  added = [Home { address: "3 Elm Street", place: Point { x: 1200, y: 26_000 }, spot: 0 }]
  written = write(
    Polygon { region: Region { outer: corners }, decimals: 6, added, dropped: [] },
    "Oxwick",
    5,
  )
  expect written.words().list().join("")
    == `{"type":"Feature","properties":{"town":"Oxwick","longest_ride_minutes":5,`
      + `"same_homes_as_curve":false,`
      + `"homes_added":[{"address":"3ElmStreet","position":[0.001200,0.001000]}],"homes_dropped":[]},`
      + `"geometry":{"type":"Polygon","coordinates":[[[0.000000,0.000000],[0.036001,-0.000005],`
      + `[-0.000007,0.027000],[0.000000,0.000000]]]}}`
}

test "each hole follows the outer ring, and is closed too" {
  triangles = [0, 10, 20].map(left => [(0, 0), (0, 5), (5, 0)].map(((x, y)) => Point {
    x: left + x,
    y: 27_000 - y,
  }))

  region = Region { outer: triangles[0], holes: triangles[1..] }
  written = write(Polygon { region, decimals: 6, added: [], dropped: [] }, "Oxwick", 5)
  expect written.words()
    .list()
    .join("")
    .ends_with(
      `[[[0.000000,0.000000],[0.000000,0.000005],[0.000005,0.000000],[0.000000,0.000000]],`
        + `[[0.000010,0.000000],[0.000010,0.000005],[0.000015,0.000000],[0.000010,0.000000]],`
        + `[[0.000020,0.000000],[0.000020,0.000005],[0.000025,0.000000],[0.000020,0.000000]]]}}`
    )
}

test "every home is written, even if more change sides than any town has" {
  homes = List.filled_by(3000, i => {
    Home { address: "{i} \"Élm\" Street", place: Point { x: i, y: 27_000 - 2 * i }, spot: 0 }
  })

  corners = [Point { x: 0, y: 0 }, Point { x: 0, y: 9 }, Point { x: 9, y: 0 }]
  polygon = Polygon {
    region: Region { outer: corners },
    decimals: 6,
    added: homes[..1400],
    dropped: homes[1400..],
  }

  file = json.parse(write(polygon, "Oxwick", 15))
  for (name, expected) in [("homes_added", polygon.added), ("homes_dropped", polygon.dropped)] {
    listed = file.at("properties").at(name).items().map(it => {
      (east, north) = (it.at("position").item(0).float(), it.at("position").item(1).float())
      place = Point.near(east * 1e6, 27_000.0 - north * 1e6)
      Home { address: it.at("address").text(), place, spot: 0 }
    })

    expect listed == expected
  }
}

test "corners have just the chosen places, zero has no sign, and a home keeps its six" {
  (decimals, corners) = each(
    (4, "[[[0.0000,0.0000],[0.0390,-0.0001],[-0.0110,0.0270],[0.0000,0.0000]]]"),
    (5, "[[[-0.00004,-0.00001],[0.03900,-0.00005],[-0.01100,0.02700],[-0.00004,-0.00001]]]"),
  )
  exact = [Point { x: -40, y: 27_005 }, Point { x: 39_004, y: 27_050 }, Point { x: -10_995, y: 0 }]
  region = rounding.rounded(Region { outer: exact }, decimals)
  dropped = [Home { address: "3 Elm Street", place: Point { x: 1234, y: 26_000 }, spot: 0 }]
  written = write(Polygon { region, decimals, added: [], dropped }, "Oxwick", 5)
  expect written.words().list().join("")
    == `{"type":"Feature","properties":{"town":"Oxwick","longest_ride_minutes":5,`
      + `"same_homes_as_curve":false,`
      + `"homes_added":[],"homes_dropped":[{"address":"3ElmStreet","position":[0.001234,0.001000]}]},`
      + `"geometry":{"type":"Polygon","coordinates":`
      + corners
      + "}}"
}
