# Delivery Zone Outline

This page is for a delivery manager who has to draw the area that her service will take orders from.
She pulls a smooth boundary over a made-up town, and sees which included homes are really too far by
road and which easy ones she has missed. The page suggests better curves, and exports the zone as a
polygon with few enough corners for an ordering system.

Each town has a river, a creek, five bridges, one-way streets and an island. The page has no server,
and is written in Stet. Stet's pages are experimental, and this one has been tried only in Chromium.

## From the circle to a file

You need Stet, and Node 22.15 or later. Run this in the project's folder, and open
http://127.0.0.1:8080.

    stet run --watch

The page keeps your plan, so if you've used it before, follow these steps in a private window.

1. The page opens on Everbridge, with a circle round two kitchens and a longest ride of 5 minutes. The
   scores say that 129 homes are included but slow, and the map shows those as red diamonds. Another 181
   are quick but excluded, and those are blue rings. Of the rest, 558 are served on time and 278 are
   rightly left out.
2. Press **Fit it for me**, and wait a few seconds for "Fitted in 30 moves." The zone now has five
   cut-outs, which are holes round pockets of slow homes. Only 19 homes are slow, and 25 are missed.
3. Open the **Export** tab. It says "With 16 corners, 22 homes change sides: 18 added and 4 dropped."
   It lists those homes, because a polygon of 16 corners can't follow the zone exactly.
4. Press **Exact with 43 corners**. It now says "With 43 corners, the polygon includes exactly the same
   homes as the zone."
5. Press **Download GeoJSON**, and you get everbridge-delivery-zone.geojson.

## What else you can do

- **On the map,** drag a handle to move it, pull a + to add one, and double-click one to remove it.
  Drag a kitchen to move it, and click a bridge to close it. Point at a home to see its ride. To leave
  out a slow pocket, click an included home and press **Cut out here**, and zoom in to edit it closely.
- **The Zone tab** sets the longest ride and suggests moves, and **Favor** says which kind of mistake
  is worse. It also lists the cut-outs, each with the homes that it keeps out and a button to remove it.
- **The Town tab** adds kitchens, closes bridges and reopens earlier plans.
- **The Homes tab** lists the homes that are on the wrong side, or every home. Choose one to see its
  ride.
- **The Export tab** sets the corner limit and the decimal places. It gives the polygon's own numbers of
  slow and missed homes, and the map rings the homes that it adds and crosses those that it drops.

Press ? for the keys.

## Limits

- **Add a kitchen** passes over homes that have no route. You can drag a kitchen to them.
- A fit starts from the zone as it stands, so after a change of longest ride it can do better from a
  circle.
- Where there are no homes, even an exact polygon can stray well off the curve.

## The rules that must always hold

1. A home's time is that of the quickest route along the streets from any kitchen. A one-way street
   is ridden one way, and a closed bridge isn't ridden.
2. A home that no route reaches always counts as late.
3. The exported polygon keeps to the corner limit, counting all of its rings together. It includes
   exactly the zone's homes, or lists every home that changed sides, both on the page and in the file.
   No home is ever right on it, where other programs would disagree about that home.
4. A suggestion does just what it says.
5. No curve, and no ring of the polygon, crosses itself.
6. A plan that's been worked on, and that New town, Back to a circle or Reopen replaces, can be
   reopened exactly as it was until ten others have gone above it, or the page says that it can't.
7. Every cut-out lies wholly inside the boundary and outside the others, touching none, and so do the
   file's holes. An edit of any curve that would break this is refused, with the reason.
8. No corner in the file has more decimal places than were chosen. At 6, nothing is rounded.
9. A fit runs to its end, unless Stop fitting is pressed or the page says that it stopped.
10. A drag that's finished leaves the thing where it was dropped. One that's cancelled changes nothing,
    and leaves nothing to undo.
11. A ride's distance by road is the length of its route as it's drawn, from the kitchen right up to the
    home, so it's never less than the straight line. Its time is to the stop outside the home.
12. No ride's card hides any of its ride, or shifts the map. It's at the foot of the panel, and never on
    the map. A home that's chosen from a list is in view with its route and its kitchen, and the
    handles let it show through until one is chosen.

## The other rules

### Rides and kitchens

- Riders do 18 km/h on avenues, 15 on bridges and 12 elsewhere, with no time for cooking or turning.
  Each stretch between two stops is rounded to a second, so a ride can be several seconds out. A ride
  of exactly the limit is on time.
- There are 1 to 4 kitchens, and each stands at a junction, even if a saved plan puts it elsewhere. A new
  one opens within a block's ride of the included home that waits longest.

### The boundary and its cut-outs

- A zone has one boundary, of 3 to 40 handles, and up to five cut-outs, of 3 to 12 handles each. On any
  of these curves, a handle is at least 50 m from its neighbors.
- A curve is traced as 16 short edges from each handle to the next, and those same edges are drawn and
  judged. A handle stops where it would tangle its curve, so a zone is one piece.
- A home is a point. One that's right on the boundary, or on a cut-out's curve, is included, and one
  that's strictly inside a cut-out is excluded.
- Riders still pass through a cut-out, and a kitchen may stand in one. The zone's area leaves them out.
- **Cut out here** puts six handles evenly round an included home, clockwise from due north, 90 m away,
  or 60 m if that doesn't fit. A circle with a handle off the map doesn't fit.
- New town and Back to a circle leave no cut-outs.

### Dragging and the keys

- A handle can be dragged wherever it's left. The map's buttons are in a bar under it, and where
  handles overlap, a press is for the one whose middle is nearest.
- Escape or Undo cancels a drag, on the map or of a slider. So does an interrupted touch, leaving the
  window or a change in another tab. It stays cancelled until the button or the finger is up.
- A double click removes a handle only if both presses were plain clicks. One that moved or added a
  handle, or was cancelled, never removes any, however soon it follows another.
- A span of a cut-out has a + once it's 100 m long, which is when there's room for another handle.
  Where a curve bulges off the map, its + is drawn at the edge.
- While the keys are in use, the map pans to keep in view the handle, +, kitchen or bridge that has
  the focus.

### Suggestions and fitting

- Every suggestion lowers the cost of the slow and missed homes, weighed as Favor says. So a cut-out
  that keeps nobody out is left for you to remove.
- Moves are suggested for the handles of every curve. Only when no move is found is a new cut-out
  suggested, or the removal of one. A new one is round, and 72 to 440 m across.
- **Fit it for me** applies the best suggestion until none is left, as one step to undo.
- The corner limit and the decimal places make no difference to the zone, its scores or the suggestions.
  So they can be changed while a fit runs, and it ends where it would have. Each such change is its own
  step to undo, and splits the fit's step in two. Until the fit ends, the Export tab says that the zone
  is still being fitted.
- Any other change stops a fit, in this tab or another, and so does pressing a handle or a kitchen, or
  reloading. The page then says that the fit stopped before it was done, as soon as its tab is in view.
  A tab that's closed during a fit keeps the moves so far, and the next visit says nothing of it.

### The exported polygon

- The corner limit is from 3 to 80. **Exact with** offers the lowest limit that was found to keep every
  home on its side, and isn't offered if none was.
- The file is GeoJSON. It has the outer ring, counterclockwise, and then at most one clockwise hole for
  each cut-out. A cut-out gets no hole where its corners keep more homes on their sides elsewhere, and
  the page says how many have none.

### Rounding

- The town lies just north-east of 0°, 0°, on a grid of millionths of a degree, so six decimal places
  give every point exactly. **Decimal places** starts at 6, and can be 4 or 5 for an ordering system
  that takes fewer. A step in the last place is about 11 m at 4, 1 m at 5 and 11 cm at 6.
- At 4 or 5, the polygon is the one that 6 places give at the same limit, with each longitude and
  latitude rounded to the nearest. A half goes away from zero. Each is written with exactly that many
  places, and zero has no minus sign. A home's position keeps its six.
- Neighboring corners that round to the same point are written once, so the polygon can have fewer
  corners than at 6, or than **Exact with** says.
- Rounding to the nearest gives way to rules 5 and 7, and to keeping every home off the polygon's edges.
  Where it would break one of those, the corners are rounded one at a time, and any that's in the way
  goes to the closest safe point, up to two steps each way from the nearest. If it has none, the best
  polygon with fewer corners is rounded instead.
- It's the rounded polygon that's drawn and judged. The lists of homes that change sides, its figures,
  the chart and **Exact with** all follow it. So a higher limit can change more homes than a lower one.

### Saving, undo and other tabs

- The plan is saved in the browser. It has the town, the boundary, the cut-outs, the kitchens and the
  closed bridges, and four settings, which are the longest ride, Favor, the corner limit and the decimal
  places. A stored plan that gives no decimal places opens with 6.
- The last 200 changes can be undone until the page is reloaded.
- A second tab follows the first, and each tab's undo history is cleared when the other saves.
- If the saved plan can't be read, the page says so and starts a new one. At the next save, the old
  text is kept in the browser's storage as `plan.unread`. The same goes for the list of earlier
  plans, as `earlier_plans.unread`.

### Earlier plans

- The list holds ten plans, newest first, and is the same in every tab. An eleventh pushes out the
  oldest. A reopened plan moves to the top before the one that it replaces. Undo and Redo leave the list
  alone.
- A plan that's listed already moves to the top, whatever order its bridges were closed in. The same
  cut-outs in another order make another plan, since they're numbered.
- An untouched plan isn't put aside. That's one with the starting circle, no cut-out, the town's
  starting kitchens and every bridge open, whatever its four settings are.
- The list shows only what's stored. If the browser won't store it, the button still works, the list
  stays as it was, and the page says that the old plan couldn't be kept.

## What's proved

These hold for every input, in calls that return. They're about the plain functions in rules/ and
town/. That the page passes them the right plan, and draws what they give, is only tested. So is that
a polygon or a suggestion is found at all: the proofs say what's true of any that's offered.

- **Rides** (rules 1 and 2; town/town.stet, town/trip.stet, rules/rides.stet). The network has every
  open street, in just the directions that it allows, and nothing else. Each stretch takes its length
  over its street's speed, to the nearest second, though never under a second or over a day. Rides
  start at the junction nearest each kitchen, and nowhere else. Every time is that of a real route, no
  route is quicker, and a place has no time only if it has no route. The ride that's shown for a home
  follows a quickest route from a kitchen to its stop, ends at the home itself, and is given that home's
  time. Measuring it for the card (rule 11) is only tested, for every home of generated towns.
- **Verdicts** (rule 2; rules/survey.stet). A home is counted as quick just if some route reaches it
  within the limit. One with no route is never counted as quick, so it's late whenever it's included.
  Each of the four counts is the number of homes with that verdict.
- **Inside and outside** (rules/geometry.stet). A point is inside a ring just if it's on the ring, or
  a line going east from it crosses the ring an odd number of times. The zone, like the polygon,
  includes a point just if it's inside the outer ring and strictly inside no hole (rules/region.stet).
- **Cut-outs** (rule 7; rules/zone.stet, rules/region.stet). A zone has at most five, of at most 12
  handles each. None touches or crosses the boundary or another, and each has its first point inside
  the boundary and outside the others. It follows that the whole cut-out lies there, but that last
  step is only tested. A new or edited curve is accepted just if all this still holds, and adding,
  editing or removing one leaves the others as they were. Cut out here makes the 90 m one if that's
  allowed, or else the 60 m one if that is. Its reason for refusing is that there are too many just if
  there are five already.
- **The polygon** (rules 3 and 7; rules/polygon.stet, rules/export_check.stet). At any number of decimal
  places, its rings together are within the corner limit, and no home is on their edges. Its two lists
  have just the homes that it adds and just those that it drops. It has no more holes than there are
  cut-outs, and like cut-outs they're inside the outer ring and clear of each other. Nothing is proved
  about how closely it follows the zone, or whether a hole is where a cut-out was drawn.
- **Rounding** (rule 8; rules/grid.stet, rules/rounding.stet). At 6 places nothing is rounded. At 4 or 5,
  each corner of the 6-place polygon goes to the nearest number with that many places, and a half away
  from zero, unless that would put an edge on a home or break rule 5 or 7. Where the corners go in
  that case is only tested, and so is their order when two neighbors become one.
- **The file** (rules 3 and 8; rules/geojson.stet). Read back as JSON, it has exactly the polygon's
  outer ring and then each hole, all closed. No corner needs more places than were chosen, but that
  it's written with exactly that many, as 0.0390 and not 0.039000 or 0.039, is only tested. The file has
  every home of both lists with its address and exact position. It says that the homes are the same
  just if both lists are empty, and has the town's name and the longest ride.
- **Suggestions** (rule 4; rules/advice.stet). Each one moves or adds one handle, from where it says to
  where it says, or adds or removes one cut-out, and leaves all else as it was. Its numbers of slow and
  missed homes are those of the zone that this gives, and it lowers their cost, weighed as Favor says.
  Moves are never listed together with the other kinds.
- **Edits** (rules/curve.stet). Moving, adding or removing a handle leaves the others where they
  were. Apart from the rules for cut-outs, an edit is accepted just if it leaves 3 to 40 handles, all
  on the map and at least 50 m from their neighbors, on a curve that doesn't meet itself.
- **No crossings** (rule 5; rules/geometry.stet). The test for crossing, which every curve and ring has
  to pass, is exact. It passes a ring of three corners or more just if no two edges share any point
  but the corner that joins them.
- **The list of earlier plans** (rule 6; rules/shelf.stet, rules/plan.stet). It has at most ten, and no
  two are the same in every part. A plan that's put on it goes to the top, whole, and the others keep
  their order. One is dropped only if it was the tenth and the plan wasn't listed already.

## What's checked as it runs

- Every curve and ring is put to the test for crossing, and every zone and polygon to the tests of
  where its holes lie, and is refused if it fails. It's proved that no curve, no zone and no polygon
  that's chosen for export skips them. A saved plan whose cut-outs fail them counts as unreadable.
- A polygon that touches a home is refused too. That the search steps round such homes is only tested.
- The searches only propose. Each suggestion and polygon is judged in full before it's offered, which is
  why the claims above hold whatever they find.

## What's only tested

- **Rides and verdicts.** The verdicts on the page are compared with those from a second shortest-path
  search and a winding count. Tests check that each kitchen stands at a junction, after every event of a
  page test, and that a new one can reach the home that it's opened for.
- **Curves.** Tests check that a curve is smooth and goes through its handles, and that a new handle
  starts in the middle of its span. They also check where a new cut-out's handles go, the words of a
  refusal, the numbers in each cut-out's row and the zone's area.
- **Dragging** (rule 10). One test cancels drags of both sliders, a handle and a kitchen, by mouse and by
  finger. Another tries every pair of clicks, drags and cancelled presses on a handle. It sends the
  browser's double click by hand, since a test's presses never count as one.
- **The searches.** Tests check that they find a polygon at every limit, even for a winding boundary or
  crowded cut-outs, and moves and cut-outs that mend most mistakes. No search is exhaustive, so a better
  zone or a smaller exact polygon may exist. Digests of a few plans' moves and files would notice any
  change to those answers.
- **Suggestions.** Tests check each one's words, arrow and preview, that one for an older plan is never
  applied, and that cut-outs wait until no move is found.
- **Fitting** (rule 9). A test does 19 kinds of thing in the middle of a fit, and compares each fit that
  ends with one that was left alone.
- **The export.** Tests download the file, judge every home again from its coordinates, and read the
  page's list to its end. They do that in several towns, at several limits and promises, for a fitted
  zone, with five cut-outs, and with hundreds of homes changing sides. They also check the names of the
  file's fields, the directions of its rings, the polygon's own figures, and that the chart and
  **Exact with** agree with it.
- **Rounding.** Tests check that there's a file at every limit, even where a corner can't go to the
  nearest point, and that zero has no sign.
- **Earlier plans** (rule 6). Tests check which plans are untouched, that each button puts the old plan
  aside, the rows' numbers, and storing the list. They draw sessions in two tabs, and fill or damage the
  storage. A browser has no lock on that, so two tabs' presses within a few milliseconds could lose one
  plan.
- **The layout.** Tests check that handles are within reach and in view, and the size of the scale bar's
  label, in windows from 320 to 1400 pixels wide. They check that rides are in view and clear of their
  cards (rule 12) in such windows from 360 pixels high.
- **All the rest** is only tested too. That takes in the towns, saving, undo, two tabs at once, working
  with no worker, and the example at the top of this page.

## The code

    stet test           # runs the tests, some of them in Chromium
    stet test --scripts # also runs the scripts in test/, which need Python 3
    stet prove          # proves the claims
    stet release        # writes the site to site/dist

The program is in site/src.

- **town/** builds a town from a seed. A saved plan names its town by that seed, so a change to how towns
  are built moves the streets under saved plans. A test in state/saving.tests is there to notice that.
- **rules/** has plain functions, with no vars or views, as town/ does. The geometry's lemmas are in
  rules/proofs/.
  - A `Curve` has handles, and an outline that's traced through them. A `Zone` has one curve as its
    boundary and others as its cut-outs, and a `CurveId` says which is meant. A `Region` is just a ring
    of points with holes, which is how both a zone and a polygon are judged.
  - handle_search.stet and pocket_search.stet propose suggestions, and advice.stet judges them.
  - corner_search.stet proposes polygons, and drafting.stet counts the homes that each changes.
    rounding.stet rounds the best, polygon.stet judges it by export_check.stet, and geojson.stet writes
    it. tradeoff.stet has the counts for the chart.
- **state/** has the plan and what follows from it. session.stet holds the plan and its history. A
  gesture calls `adjust` as it goes, and is then settled or interrupted, while a button calls `commit`.
  The drags that are under way are in drags.stet, the edits of the map's pieces are in editing.stet, and
  the buttons' changes are in commands.stet. advisor.stet keeps the suggestions fresh, and fit.stet
  applies them in a row. The searches run in a worker, or on the page if none can be loaded.
- **map/** and **panel/** have the views. map/pointer.stet turns presses on the map into drags.
- **testing/** has what the tests share, and each subject's tests are beside its code. steps.tests works
  the page, reading.tests reads it back, and plans.tests has plans to start from. model.tests works out
  the answers in a second way, and judging.tests compares the page with that.

The model, the spec functions and the limits that claims write out again look like copies of the code.
Keep them apart from it, or one slip would change both.

It uses Stet's look, zoomable, data_table, code_view, undo, icons, dialog, toasts, tabs, tooltips and
shortcuts. It leaves out panes, since the panel has one useful width and goes under the map on a
phone, and menus, since the few commands fit in the top bar. Earlier plans and cut-outs are plain lists
like the kitchens and bridges, and not data_tables, since their order is fixed and has a meaning.
map/map.css moves zoomable's buttons and stops its glide, by the names of its classes.
