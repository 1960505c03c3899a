# Delivery Zone Outline

Pull a delivery boundary over a made-up town, and see which included homes are really too far by
road and which easy ones were missed. The town has a river, a creek, five bridges, one-way streets
and an island. It's a web page with no server, written in Stet. Stet's pages are experimental, and
this one has been tried only in Chromium.

    stet run --watch    # serves it at http://127.0.0.1:8080 (needs Node 22.15 or later)
    stet test           # runs the tests, some of them in Chromium (--scripts needs Python 3 too)
    stet prove          # proves the claims
    stet release        # writes the site to site/dist

## Using it

- **Draw.** Drag the numbered handles, pull a + to add one, and double-click one to remove it. A red
  diamond is included but slow, and a blue ring is quick but excluded. Point at a home to see its ride.
- **Zone** sets the longest ride, and suggests handle moves. **Fit it for me** applies the best one
  until none is left, and **Favor** says which kind of mistake is worse.
- **Town** adds kitchens and closes bridges. A new kitchen opens within a block's ride of the included
  home that waits longest, and any can be dragged on the map. **Earlier plans** lists those that New
  town, Back to a circle or Reopen replaced, to reopen.
- **Homes** lists the homes that are on the wrong side, or every home. Choose one to see its ride.
- **Export** gives a GeoJSON polygon of at most 3 to 80 corners, and offers the fewest corners that it
  found to keep every home on its side.

The plan is saved in the browser, and the last 200 changes can be undone until the page is reloaded.
A drag that's interrupted is taken back. Press ? for the keys.

## The rules

1. A home's time is that of the quickest route along the streets from any kitchen. A one-way street
   is ridden one way, and a closed bridge isn't ridden.
2. A home that no route reaches always counts as late.
3. The exported polygon, holes and all, keeps to the corner limit. It includes exactly the zone's
   homes, or lists every home that changed sides, both on the page and in the file.
4. A suggestion does just what it says.
5. No curve, and no ring of the polygon, crosses itself.
6. A plan that's been worked on, and that New town, Back to a circle or Reopen replaces, can be
   reopened exactly as it was until ten others have gone above it, or the page says that it can't.
7. Every cut-out lies wholly inside the boundary and outside the others, touching none, and so do the
   file's holes. An edit of any curve that would break this is refused, with the reason.

Cut-outs:

- A zone has up to five. Each is a curve under the boundary's rules, but with 3 to 12 handles.
- A home that's strictly inside one is excluded, and one that's right on its curve stays included.
  Riders still pass through, and a kitchen may stand in one. The zone's area leaves them out.
- **Cut out here** puts six handles evenly round an included home, clockwise from due north, 90 m away,
  or 60 m if that doesn't fit. A circle with a handle off the map doesn't fit.
- Suggested moves include their handles. Only when no move is found is a new cut-out suggested, or the
  removal of one.
- The file has the outer ring, counterclockwise, and then at most one clockwise hole for each cut-out.
  The corner limit counts all rings together. A cut-out gets no hole where its corners keep more homes
  on their sides elsewhere, and the page says how many have none.
- They belong to the plan. New town and Back to a circle leave none. The same cut-outs in another
  order make another plan, since they're numbered.

The brief left these open:

- Riders do 18 km/h on avenues, 15 on bridges and 12 elsewhere, with no time for cooking or turning.
  Each stretch between two stops is rounded to a second, so a ride can be several seconds out. A ride
  of exactly the limit is on time.
- A home is a point, and one that's right on the curve is inside it. None is ever right on the
  exported polygon, where other programs would disagree about it.
- The curve is traced as 16 short edges from each handle to the next, and those same edges are drawn
  and judged. It has 3 to 40 handles, each at least 50 m from its neighbors. A handle stops where it
  would tangle the curve, so a zone is one piece.
- A handle can be dragged wherever it's left. The map's buttons are in a bar under it, and where
  handles overlap, a press is for the one whose middle is nearest.
- While the keys are in use, the map pans to keep in view the handle, +, kitchen or bridge that has
  the focus, and a ride's card moves out of its way. Where the curve bulges off the map, its + is
  drawn at the edge.
- There are 1 to 4 kitchens, and each stands at a junction, even if a saved plan puts it elsewhere.
- The town lies just north-east of 0°, 0°, on a grid of millionths of a degree, so the file's
  coordinates aren't rounded.
- A second tab follows the first, and each tab's undo history is cleared when the other saves.
- If the saved plan can't be read, the page says so and starts a new one. At the next save, the old
  text is kept in the browser's storage as `plan.unread`. The same goes for the list of earlier
  plans, as `earlier_plans.unread`.
- The list holds ten plans, newest first, and is the same in every tab. An eleventh pushes out the
  oldest, and one that's listed already moves to the top, whatever order its bridges were closed in.
  A reopened plan moves to the top before the one that it replaces. Undo and Redo leave the list alone.
- An untouched plan isn't put aside. That's one with the starting circle, no cut-out, the town's
  starting kitchens and every bridge open, whatever its longest ride, Favor and corner limit.
- The list shows only what's stored. If the browser won't store it, the button still works, the list
  stays as it was, and the page says that the old plan couldn't be kept.

## What's proved

These hold for every input, in calls that return. They're about the plain functions in rules/ and
town/. That the page passes them the right plan, and draws what they give, is only tested.

- **Rides** (rules 1 and 2; town/town.stet, town/trip.stet, rules/rides.stet). The network has every
  open street, in just the directions that it allows, and nothing else. Each stretch takes its length
  over its street's speed, to the nearest second, though never under a second or over a day. Rides
  start at the junction nearest each kitchen, and nowhere else. Every time is that of a real route, no
  route is quicker, and a place has no time only if it has no route. The ride that's shown for a home
  follows a quickest route from a kitchen to its stop, and is given that home's time.
- **Verdicts** (rule 2; rules/survey.stet). A home is counted as quick just if some route reaches it
  within the limit. One with no route is never counted as quick, so it's late whenever it's included.
  Each of the four counts is the number of homes with that verdict.
- **Inside and outside** (rules/geometry.stet). A point is inside a ring just if it's on the ring, or
  a line going east from it crosses the ring an odd number of times.
- **The polygon** (rule 3; rules/polygon.stet). It's within the corner limit, no home is on its edges,
  and its two lists have just the homes that it adds and just those that it drops.
- **The file** (rule 3; rules/geojson.stet). Read back as JSON, its text has the polygon's corners as
  a closed ring, and every home of both lists with its address and exact position. It says that the
  homes are the same just if both lists are empty, and has the town's name and the longest ride.
- **Suggestions** (rule 4; rules/advice.stet). Each one moves or adds one handle, from where it says to
  where it says, and leaves the others where they were. Its numbers of slow and missed homes are those
  of the boundary that this gives, and it lowers their cost, weighed as Favor says.
- **Edits** (rules/boundary.stet). Moving, adding or removing a handle leaves the others where they
  were. An edit, like any ring of handles, is accepted just if there are 3 to 40, they're on the map,
  each is at least 50 m from its neighbors, and their curve doesn't meet itself.
- **No crossings** (rule 5; rules/geometry.stet). The test for crossing passes just those rings, of
  three corners or more, in which no two edges share any point but the corner that joins them.
- **The list of earlier plans** (rule 6; rules/shelf.stet, rules/plan.stet). It has at most ten, and no
  two are the same in every part. A plan that's put on it goes to the top, whole, and the others keep
  their order. One is dropped only if it was the tenth and the plan wasn't listed already.

## What's checked as it runs

- Every boundary and polygon is put to the test for crossing, and refused if it fails. It's proved
  that no boundary, and no polygon that's chosen for export, skips that test.
- A polygon that touches a home is refused too. That the search steps round such homes is only tested.
- The searches only propose. Each move and polygon is judged in full before it's offered, which is why
  the claims above hold whatever they find.

## What's only tested

- **That the searches find anything:** a polygon at every limit, even for a winding boundary, and moves
  that mend most mistakes. Neither is exhaustive, so a better boundary or a smaller exact polygon may
  exist.
- **The export on the page.** Tests download the file and judge every home again from its coordinates,
  and read the page's list to its end. They do that in several towns, at several limits and promises,
  for a fitted boundary, and with hundreds of homes changing sides. The names of the file's fields,
  the direction of its ring, and that the chart and **Exact with** agree with it are only tested too.
- **The verdicts on the page,** which are compared with those from a second shortest-path search and a
  winding count.
- **The words, arrow and preview of a suggestion,** and that one for an older plan is never applied.
- **The curve:** that it's smooth and goes through its handles, and that a new handle starts in the
  middle of its span.
- **That each kitchen stands at a junction,** which is tested after every event of a page test, and
  that a new one can reach the home that it's opened for.
- **The rest of rule 6:** which plans are untouched, that each button puts the old plan aside, the rows'
  numbers, and storing the list. Tests draw sessions in two tabs, and fill or damage the storage. A
  browser has no lock on that, so two tabs' presses within a few milliseconds could lose one plan.
- **That handles are within reach and in view,** and the size of the scale bar's label, in windows from
  320 to 1400 pixels wide.
- **That the page works with no worker,** which test/no_worker.py tries on the built site.
- The towns, saving, undo, two tabs at once, and all else that the page draws and does.

## The code

In site/src, rules/ and town/ have plain functions, with no vars or views, and rules/proofs/ has the
geometry's lemmas. state/ has the plan and what follows from it, and map/ and panel/ have the views.
Both searches run in a worker, or on the page if none can be loaded. A saved plan names its town by a
seed, so a change to how towns are built moves the streets under saved plans. A test of one saved
plan's verdicts is there to notice that.

It uses Stet's look, zoomable, data_table, code_view, undo, icons, dialog, toasts, tabs, tooltips and
shortcuts. It leaves out panes, since the panel has one useful width and goes under the map on a
phone, and menus, since the few commands fit in the top bar. Earlier plans are a plain list like the
kitchens and bridges above them, and not a data_table, since their order is fixed and has a meaning.
map/map.css moves zoomable's buttons and stops its glide, by the names of its classes.
