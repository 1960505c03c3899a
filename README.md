# Delivery Zone Outline

Pull a delivery boundary over a made-up town, and see which included homes are really too far by
road and which easy ones were missed. The town has a river, a creek, five bridges, one-way streets
and an island. It's a web page with no server, written in Stet. Stet's pages are experimental, and
this one has been tried only in Chromium.

    stet run --watch    # serves it at http://127.0.0.1:8080 (needs Node 22.15 or later)
    stet test           # runs the tests, some of them in Chromium
    stet prove          # proves the claims
    stet release        # writes the site to site/dist

## Using it

- **Draw.** Drag the numbered handles, pull a + to add one, and double-click one to remove it. A red
  diamond is included but slow, and a blue ring is quick but excluded. Point at a home to see its ride.
- **Zone** sets the longest ride, and suggests handle moves. **Fit it for me** applies the best one
  until none is left, and **Favor** says which kind of mistake is worse.
- **Town** adds kitchens and closes bridges. Kitchens can be dragged on the map.
- **Homes** lists the homes that are on the wrong side.
- **Export** gives a GeoJSON polygon of at most 3 to 80 corners, and offers the fewest corners that it
  found to keep every home on its side.

Every change can be undone, and the plan is saved in the browser. Press ? for the keys.

## The rules

1. A home's time is that of the quickest route along the streets from any kitchen. A one-way street
   is ridden one way, and a closed bridge isn't ridden.
2. A home that no route reaches always counts as late.
3. The exported polygon includes exactly the same homes as the drawn curve, or lists every home that
   changed sides, both on the page and in the file.
4. A suggested move does just what it says.
5. Neither the curve nor the polygon crosses itself.

The brief left these open:

- Riders do 18 km/h on avenues, 15 on bridges and 12 elsewhere, with no time for cooking or turning.
  Each stretch between two stops is rounded to a second. A ride of exactly the limit is on time.
- A home is a point, and one that's right on the boundary is inside it.
- The curve is traced as 16 short edges from each handle to the next, and those same edges are drawn
  and judged. It has 3 to 40 handles, each at least 50 m from its neighbors. A handle stops where it
  would tangle the curve, so a zone is one piece, with no holes.
- There are 1 to 4 kitchens, and each stands at a junction.
- The town lies just north-east of 0°, 0°, on a grid of millionths of a degree, so the file's
  coordinates aren't rounded.
- A second tab follows the first, and each tab's undo history is cleared when the other saves.

## What's proved

These hold for every input, in calls that return.

- **Rides** (town/town.stet, rules/rides.stet). The network has every open street, in just the
  directions that it allows, and nothing else. Every time is that of a real route on it from a
  kitchen, no route is quicker, and a place has no time only if it has no route.
- **Verdicts** (rules/survey.stet). A home is counted as quick just if some route reaches it within
  the limit. One with no route is never counted as quick, so it's late whenever it's included.
- **The polygon** (rules/polygon.stet). It's within the corner limit, and its two lists have just the
  homes that it adds and just those that it drops.
- **Suggestions** (rules/advice.stet). Each one's figures are those of the boundary that its move
  gives, and it lowers the cost of the mistakes, weighed as Favor says. The search that proposes
  moves isn't proved, so each move is checked in full before it's offered.
- **No crossings** (rules/boundary.stet, rules/polygon.stet). No boundary or polygon exists without
  having passed the test for crossing itself. That rule is checked on every call.

## What's only tested

- The geometry that those proofs share with the code: whether a point is inside a ring, which is
  compared with a winding count, and whether a ring crosses itself.
- The time for each stretch of street, and which junction a kitchen is at. The page's verdicts are
  compared with those from a second shortest-path search.
- That the searches find anything: a polygon at every limit, and moves that mend most mistakes.
  Neither search is exhaustive, so a better boundary or a smaller exact polygon may exist.
- The text of the GeoJSON. A test downloads it, and judges every home again from its coordinates.
- The towns, the curve's smoothness, the counts, and all that the page draws and does.

## The code

In site/src, rules/ and town/ have plain functions, with no vars or views. state/ has the plan and
what follows from it, and map/ and panel/ have the views. Both searches run in a worker. A saved plan
names its town by a seed, so a change to how towns are built moves the streets under saved plans.

It uses Stet's look, zoomable, data_table, code_view, undo, icons, dialog, toasts, tabs, tooltips and
shortcuts. It leaves out panes, since the panel has one useful width and goes under the map on a
phone, and menus, since the few commands fit in the top bar.
