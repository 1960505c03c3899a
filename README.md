# Delivery Zone Outline

Pull a delivery boundary over a made-up town, and see which included homes are really too far by
road and which easy ones were missed. The town has a river, a creek, five bridges, one-way streets
and an island. It's a web page with no server, written in Stet. Stet's pages are experimental, and
this one has been tried only in Chromium.

    stet run --watch    # serves it at http://127.0.0.1:8080 (needs Node 22.15 or later)
    stet test           # runs the tests, some of them in Chromium (--scripts needs Python 3 too)
    stet prove          # proves the claims
    stet release        # writes the site to site/dist

## Using it

- **Draw.** Drag the numbered handles, pull a + to add one, and double-click one to remove it. A red
  diamond is included but slow, and a blue ring is quick but excluded. Point at a home to see its ride,
  whose card is at the foot of the panel.
- **Cut out** a slow pocket by choosing an included home, and pressing **Cut out here** under the map.
  A cut-out's small handles work as the boundary's do. Zoom in to edit one closely.
- **Zone** sets the longest ride, and suggests handle moves and then cut-outs. **Fit it for me** applies
  the best one until none is left, and **Favor** says which kind of mistake is worse. Below that are the
  cut-outs, each with the homes that it keeps out, and **Remove**.
- **Town** adds kitchens and closes bridges. A new kitchen opens within a block's ride of the included
  home that waits longest, and any can be dragged on the map. **Earlier plans** lists those that New
  town, Back to a circle or Reopen replaced, to reopen.
- **Homes** lists the homes that are on the wrong side, or every home. Choose one to see its ride.
- **Export** gives a GeoJSON polygon of at most 3 to 80 corners, and offers the fewest corners that it
  found to keep every home on its side. Cut-outs are its holes. It gives the polygon's own numbers of
  slow and missed homes, and the map rings the homes that it adds and crosses those that it drops.
  **Decimal places** rounds its corners to 4, 5 or 6 places, for an ordering system that takes fewer.
  A step in the last place is about 11 m, 1 m or 11 cm.

The plan is saved in the browser, and the last 200 changes can be undone until the page is reloaded.
A drag that's interrupted is taken back. Press ? for the keys.

## Limits

- **Add a kitchen** passes over homes that have no route. You can drag a kitchen to them.
- A fit starts from the zone as it stands, so after a change of longest ride it can do better from a
  circle.
- Where there are no homes, even an exact polygon can stray well off the curve.

## The rules

1. A home's time is that of the quickest route along the streets from any kitchen. A one-way street
   is ridden one way, and a closed bridge isn't ridden.
2. A home that no route reaches always counts as late.
3. The exported polygon, holes and all, keeps to the corner limit. It includes exactly the zone's
   homes, or lists every home that changed sides, both on the page and in the file.
4. A suggestion does just what it says.
5. No curve, and no ring of the polygon, crosses itself.
6. A plan that's been worked on, and that New town, Back to a circle or Reopen replaces, can be
   reopened exactly as it was until ten others have gone above it, or the page says that it can't.
7. Every cut-out lies wholly inside the boundary and outside the others, touching none, and so do the
   file's holes. An edit of any curve that would break this is refused, with the reason.
8. No corner in the file has more decimal places than were chosen. At 6, nothing is rounded.
9. A fit runs to its end, unless Stop fitting is pressed or the page says that it stopped.
10. A drag that's finished leaves the thing where it was dropped, and one that's cancelled changes
    nothing.
11. A ride's distance by road is the length of its route as it's drawn, from the kitchen right up to the
    home, so it's never less than the straight line. Its time is to the stop outside the home.
12. No ride's card hides any of its ride, or shifts the map. It's at the foot of the panel, and never on
    the map. A home that's chosen from a list is in view with its route and its kitchen, and the
    handles let it show through until one is chosen.

Dragging:

- A double click removes a handle only if both presses were plain clicks. One that moved or added a
  handle, or was cancelled, never removes any, however soon it follows another.
- Escape or Undo cancels a drag, on the map or of a slider, and so does leaving the window or a change
  in another tab. It stays cancelled until the button or the finger is up, and leaves nothing to undo.

Fitting:

- The corner limit and the decimal places can be changed while a fit runs, and it ends where it would
  have. Each such change is its own step to undo, and splits the fit's step in two. Until the fit
  ends, the Export tab says that the zone is still being fitted.
- Any other change stops it, in this tab or another, and so does pressing a handle or a kitchen, or
  reloading. The page then says that the fit stopped before it was done, as soon as its tab is in view.
  A tab that's closed during a fit keeps the moves so far, and the next visit says nothing of it.

Cut-outs:

- A zone has up to five. Each is a curve under the boundary's rules, but with 3 to 12 handles.
- A home that's strictly inside one is excluded, and one that's right on its curve stays included.
  Riders still pass through, and a kitchen may stand in one. The zone's area leaves them out.
- **Cut out here** puts six handles evenly round an included home, clockwise from due north, 90 m away,
  or 60 m if that doesn't fit. A circle with a handle off the map doesn't fit.
- Suggested moves include their handles. Only when no move is found is a new cut-out suggested, or the
  removal of one. A new one is round, and 72 to 440 m across. Every suggestion lowers the cost, so a
  cut-out that keeps nobody out is left for you to remove.
- A span of a cut-out has a + once it's 100 m long, which is when there's room for another handle.
- The file has the outer ring, counterclockwise, and then at most one clockwise hole for each cut-out.
  The corner limit counts all rings together. A cut-out gets no hole where its corners keep more homes
  on their sides elsewhere, and the page says how many have none.
- They belong to the plan. New town and Back to a circle leave none. The same cut-outs in another
  order make another plan, since they're numbered.

Decimal places:

- The polygon is the one that 6 places give at the same limit, with each longitude and latitude
  rounded to the nearest number of 4 or 5 places. A half goes away from zero. Each is written with
  exactly that many places, and zero has no minus sign. A home's position keeps its six.
- It's the rounded polygon that's drawn and judged. The lists of homes that change sides, its figures,
  the chart and **Exact with** all follow it. So a higher limit can change more homes than a lower one,
  and if no limit is exact, none is offered.
- Neighboring corners that round to the same point are written once, so the polygon can have fewer
  corners than at 6, or than **Exact with** says.
- Rules 5 and 7 outrank rounding to the nearest, and so does the rule that no home is right on the
  polygon. Where it would break one, the corners are rounded one at a time, and any that's in the way
  goes to the closest safe point, up to two steps each way from the nearest. If it has none, the best
  polygon with fewer corners is rounded instead.
- The choice belongs to the plan, as the corner limit does. It starts at 6, and a plan that was
  stored without one opens with 6. It makes no difference to the zone, its scores or the suggestions.

The brief left these open:

- Riders do 18 km/h on avenues, 15 on bridges and 12 elsewhere, with no time for cooking or turning.
  Each stretch between two stops is rounded to a second, so a ride can be several seconds out. A ride
  of exactly the limit is on time.
- A home is a point, and one that's right on the boundary is inside it. None is ever right on the
  exported polygon, where other programs would disagree about it.
- The curve is traced as 16 short edges from each handle to the next, and those same edges are drawn
  and judged. It has 3 to 40 handles, each at least 50 m from its neighbors. A handle stops where it
  would tangle the curve, so a zone is one piece.
- A handle can be dragged wherever it's left. The map's buttons are in a bar under it, and where
  handles overlap, a press is for the one whose middle is nearest.
- While the keys are in use, the map pans to keep in view the handle, +, kitchen or bridge that has
  the focus. Where the curve bulges off the map, its + is drawn at the edge.
- There are 1 to 4 kitchens, and each stands at a junction, even if a saved plan puts it elsewhere.
- The town lies just north-east of 0°, 0°, on a grid of millionths of a degree, so six decimal places
  give every point exactly.
- A second tab follows the first, and each tab's undo history is cleared when the other saves.
- If the saved plan can't be read, the page says so and starts a new one. At the next save, the old
  text is kept in the browser's storage as `plan.unread`. The same goes for the list of earlier
  plans, as `earlier_plans.unread`.
- The list holds ten plans, newest first, and is the same in every tab. An eleventh pushes out the
  oldest, and one that's listed already moves to the top, whatever order its bridges were closed in.
  A reopened plan moves to the top before the one that it replaces. Undo and Redo leave the list alone.
- An untouched plan isn't put aside. That's one with the starting circle, no cut-out, the town's
  starting kitchens and every bridge open, whatever its longest ride, Favor, corner limit and decimal
  places.
- The list shows only what's stored. If the browser won't store it, the button still works, the list
  stays as it was, and the page says that the old plan couldn't be kept.

## What's proved

These hold for every input, in calls that return. They're about the plain functions in rules/ and
town/. That the page passes them the right plan, and draws what they give, is only tested. So is that
a polygon or a suggestion is found at all: the proofs say what's true of any that's offered.

- **Rides** (rules 1 and 2; town/town.stet, town/trip.stet, rules/rides.stet). The network has every
  open street, in just the directions that it allows, and nothing else. Each stretch takes its length
  over its street's speed, to the nearest second, though never under a second or over a day. Rides
  start at the junction nearest each kitchen, and nowhere else. Every time is that of a real route, no
  route is quicker, and a place has no time only if it has no route. The ride that's shown for a home
  follows a quickest route from a kitchen to its stop, ends at the home itself, and is given that home's
  time. Measuring it for the card (rule 11) is only tested, for every home of generated towns.
- **Verdicts** (rule 2; rules/survey.stet). A home is counted as quick just if some route reaches it
  within the limit. One with no route is never counted as quick, so it's late whenever it's included.
  Each of the four counts is the number of homes with that verdict.
- **Inside and outside** (rules/geometry.stet). A point is inside a ring just if it's on the ring, or
  a line going east from it crosses the ring an odd number of times. The zone, like the polygon,
  includes a point just if it's inside the outer ring and strictly inside no hole (rules/region.stet).
- **Cut-outs** (rule 7; rules/zone.stet, rules/region.stet). A zone has at most five, of at most 12
  handles each. None touches or crosses the boundary or another, and each has its first point inside
  the boundary and outside the others. It follows that the whole cut-out lies there, but that last
  step is only tested. A new or edited curve is accepted just if all this still holds, and adding,
  editing or removing one leaves the others as they were. Cut out here makes the 90 m one if that's
  allowed, or else the 60 m one if that is.
- **The polygon** (rules 3 and 7; rules/polygon.stet). At any number of decimal places, its rings
  together are within the corner limit, and no home is on their edges. Its two lists have just the
  homes that it adds and just those that it drops. It has no more holes than there are cut-outs, and
  like cut-outs they're inside the outer ring and clear of each other. Nothing is proved about how
  closely it follows the zone, or whether a hole is where a cut-out was drawn.
- **Rounding** (rule 8; rules/grid.stet, rules/polygon.stet). At 6 places nothing is rounded. At 4 or 5,
  each corner of the 6-place polygon goes to the nearest number with that many places, and a half away
  from zero, unless that would put an edge on a home or break rule 5 or 7. Where the corners go in
  that case is only tested, and so is their order when two neighbors become one.
- **The file** (rules 3 and 8; rules/geojson.stet). Read back as JSON, it has exactly the polygon's
  outer ring and then each hole, all closed. No corner needs more places than were chosen, but that
  it's written with exactly that many, as 0.0390 and not 0.039000 or 0.039, is only tested. The file has
  every home of both lists with its address and exact position. It says that the homes are the same
  just if both lists are empty, and has the town's name and the longest ride.
- **Suggestions** (rule 4; rules/advice.stet). Each one moves or adds one handle, from where it says to
  where it says, or adds or removes one cut-out, and leaves all else as it was. Its numbers of slow and
  missed homes are those of the zone that this gives, and it lowers their cost, weighed as Favor says.
  Moves are never listed together with the other kinds.
- **Edits** (rules/boundary.stet). Moving, adding or removing a handle leaves the others where they
  were. Apart from the rules for cut-outs, an edit is accepted just if it leaves 3 to 40 handles, all
  on the map and at least 50 m from their neighbors, on a curve that doesn't meet itself.
- **No crossings** (rule 5; rules/geometry.stet). The test for crossing, which every curve and ring has
  to pass, is exact. It passes a ring of three corners or more just if no two edges share any point
  but the corner that joins them.
- **The list of earlier plans** (rule 6; rules/shelf.stet, rules/plan.stet). It has at most ten, and no
  two are the same in every part. A plan that's put on it goes to the top, whole, and the others keep
  their order. One is dropped only if it was the tenth and the plan wasn't listed already.

## What's checked as it runs

- Every curve and ring is put to the test for crossing, and every zone and polygon to the tests of
  where its holes lie, and is refused if it fails. It's proved that no curve, no zone and no polygon
  that's chosen for export skips them. A saved plan whose cut-outs fail them counts as unreadable.
- A polygon that touches a home is refused too. That the search steps round such homes is only tested.
- The searches only propose. Each suggestion and polygon is judged in full before it's offered, which is why
  the claims above hold whatever they find.

## What's only tested

- **That the searches find anything:** a polygon at every limit, even for a winding boundary or
  crowded cut-outs, and moves and cut-outs that mend most mistakes. None is exhaustive, so a better zone
  or a smaller exact polygon may exist.
- **The export on the page.** Tests download the file and judge every home again from its coordinates,
  and read the page's list to its end. They do that in several towns, at several limits and promises,
  for a fitted zone, with five cut-outs, and with hundreds of homes changing sides. The names of the
  file's fields, the directions of its rings, the polygon's own figures, and that the chart and
  **Exact with** agree with it are only tested too.
- **The rest of decimal places:** that there's a file at every limit even where a corner can't go to
  the nearest point, that zero has no sign, and that files at 6 places are byte for byte as they were.
- **The verdicts on the page,** which are compared with those from a second shortest-path search and a
  winding count.
- **The words, arrow and preview of a suggestion,** and that one for an older plan is never applied.
  So is that cut-outs wait until no move is found, and that without them the moves and files are as
  they were before.
- **That a fit ends or says that it stopped** (rule 9). A test does 18 kinds of thing in the middle of
  one, and compares each fit that ends with one that was left alone.
- **How drags end** (rule 10). A test tries every pair of clicks, drags and cancelled presses on a
  handle. It sends the browser's double click by hand, since a test's presses never count as one.
  Another cancels drags of both sliders, a handle and a kitchen, by mouse and by finger.
- **The rest of cut-outs:** where a new one's handles go, the words of a refusal, the rows' numbers and
  the zone's area.
- **The curve:** that it's smooth and goes through its handles, and that a new handle starts in the
  middle of its span.
- **That each kitchen stands at a junction,** which is tested after every event of a page test, and
  that a new one can reach the home that it's opened for.
- **The rest of rule 6:** which plans are untouched, that each button puts the old plan aside, the rows'
  numbers, and storing the list. Tests draw sessions in two tabs, and fill or damage the storage. A
  browser has no lock on that, so two tabs' presses within a few milliseconds could lose one plan.
- **That handles are within reach and in view,** and the size of the scale bar's label, in windows from
  320 to 1400 pixels wide. So is that rides are in view and clear of their cards (rule 12), in such
  windows from 360 pixels high.
- **That the page works with no worker,** which test/no_worker.py tries on the built site.
- The towns, saving, undo, two tabs at once, and all else that the page draws and does.

## The code

In site/src, rules/ and town/ have plain functions, with no vars or views, and rules/proofs/ has the
geometry's lemmas. state/ has the plan and what follows from it, and map/ and panel/ have the views.
The searches run in a worker, or on the page if none can be loaded. A saved plan names its town by a
seed, so a change to how towns are built moves the streets under saved plans. A test of one saved
plan's verdicts is there to notice that.

It uses Stet's look, zoomable, data_table, code_view, undo, icons, dialog, toasts, tabs, tooltips and
shortcuts. It leaves out panes, since the panel has one useful width and goes under the map on a
phone, and menus, since the few commands fit in the top bar. Earlier plans and cut-outs are plain lists
like the kitchens and bridges, and not data_tables, since their order is fixed and has a meaning.
map/map.css moves zoomable's buttons and stops its glide, by the names of its classes.
