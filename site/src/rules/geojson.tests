test "a polygon is written north up, closed, and with its changed homes" {
  corners = [Point { x: 0, y: 27_000 }, Point { x: 36_001, y: 27_005 }, Point { x: -7, y: 0 }]
  added = [Home { address: "3 Elm Street", place: Point { x: 1200, y: 26_000 }, spot: 0 }]
  written = write(Polygon { corners, added, dropped: [] }, "Oxwick", 5)
  expect written.words().list().join("")
    == `{"type":"Feature","properties":{"town":"Oxwick","longest_ride_minutes":5,`
      + `"same_homes_as_curve":false,`
      + `"homes_added":[{"address":"3ElmStreet","position":[0.001200,0.001000]}],"homes_dropped":[]},`
      + `"geometry":{"type":"Polygon","coordinates":[[[0.000000,0.000000],[0.036001,-0.000005],`
      + `[-0.000007,0.027000],[0.000000,0.000000]]]}}`
}
