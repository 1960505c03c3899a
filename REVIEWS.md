# Reviews

## 2027-01-09, at bbcab89

One small bug was found. No verdict, exported file or stored plan was wrong.

### Bug: a ride's card can give a road that's shorter than the straight line

- **Input.** With nothing stored, in Everbridge, open Homes, tick List every home, and choose
  42 Fisher Avenue.
- **Right answer.** The distance by road is at least the straight one, since no way between two
  points is shorter than that. The route on the map runs from the kitchen right up to the home.
- **What it did.** The card says "0.06 km by road, 0.08 km in a straight line". 76 Juniper Street has
  0.05 and 0.07, and 27 Fisher Avenue has 0.57 and 0.58. By a separate count, 26 of the starting
  plan's 1,146 homes are like this.

### For the owner to decide

Each was seen in Everbridge, and most look deliberate. "The five" are cut-outs at 42 Mason Lane,
74 Chestnut Street, 59 Juniper Street, 43 Glover Lane and 35 Potter Lane, in that order.

1. **A corner isn't always rounded to the nearest, as the ticket asks, and the Export tab doesn't say
   when.** With the five, a limit of 49 and 4 places, (0.028074, 0.016625) is written as
   (0.0280, 0.0166). README.md and the help allow it, and the lists of homes are still right. It
   happened at some limit in 31 of 117 fitted zones at 4 places, and in 9 at 5.
2. **Fewer places often leave no exact polygon.** The five are exact with 40 corners at 6 places, and
   at no limit at 5. Of the 117 fitted zones, all had one at 6, but 20 had none at 5 and 76 had none
   at 4. More corners can do worse: at 4 places the starting circle changes 2 homes at 17, and 4 at 18.
3. **Choosing decimal places stops a fit, with no word of it.** Press Fit it for me, and within a
   second open Export and choose 5. The zone stayed at 91 slow and 57 missed, and was offered for
   download. Left alone, the fit ends at 19 and 25. Any change stops a fit, but README.md doesn't say
   so, and the ticket says that this choice makes no difference to the zone.
4. **Add a kitchen passes over homes that have no route.** Close all five bridges, and 180 included
   homes have none. Add two kitchens, and it's still 180. README.md says that one opens by "the
   included home that waits longest".
5. **Rounding each stretch to a second changes some verdicts.** 79 Fisher Avenue is shown as quick, at
   4:58, though its unrounded ride is 5:03. 99 Elm Street is shown at 5:01, and takes 4:57. Eight homes
   of the starting plan are on the other side of 5 minutes, and the largest error is 7 seconds.
6. **A double click on a cut-out's Remove removes two,** since the next row moves under the pointer.
   It takes two Undos to get both back.

### What was tried

- **The export, in Chromium.** 702 files, for the starting circle, the five and a fitted zone, at every
  limit and number of places. A separate program checked their digits, corner counts, directions, lists
  of homes and the page's figures, with its own route search and test of inside. The copied text was
  the download's.
- **The rules, from a caller that isn't committed.** About 1,100 fitted, pulled-about and tiny zones
  each got a polygon at every limit and number of places, with the count that the chart has. In 810
  zones, no more cut-outs lacked a hole than the page would say. 21,000 towns each had five bridges
  and no address twice. The slowest of 74 fits from wild zones took 14 seconds, as a native build.
- **Saved work.** Twelve plans put aside and the last one listed reopened; storage that's really full;
  a plan and a list that are cut short; two tabs pressing at the same moment; New town during another
  tab's fit; and a tab that was frozen, or came back by Back. Nothing was lost without a warning.
- **The controls.** Double clicks on buttons, Escape and the right button in a drag, Undo in the search
  box and the help, and the Export tab on a phone.

## 2027-01-09, at 9bc6ff4

This one looked where the first didn't: at gestures, touch, small screens and a second fit. It found
three small bugs, all in the controls, and no wrong verdict or lost plan. The bug above is still open.
Each input starts with nothing stored, in Everbridge, in Chromium.

### Bug 1: a handle that's clicked, and then dragged at once, is deleted

- **Input.** At 1400 by 900, click handle 3. Press it again soon enough to count as a second click,
  drag it 60 pixels right and 60 up over a second, and let go. The mouse was driven through DevTools,
  so the second press was given a click count of 2 by the script, and not by a desktop.
- **Right answer.** The handle stays where it was dropped, with 16 handles and 147 slow homes, as after
  any other drag. Only a double click removes one, and this was a long drag.
- **What it did.** The handle followed the pointer, and vanished on release with no word, leaving 15
  handles and 126 slow homes. Undo brings it back. Clicking the + after handle 3, and at once dragging
  the new handle for a second, deletes that one too.

### Bug 2: on a phone, a ride's card hides the ride

- **Input.** At 390 by 800, with touch, open Homes and choose 75 Glover Lane.
- **Right answer.** The home and its route can be seen, since the tab says "Choose one to see its ride
  on the map", and Cut out here is offered for that place.
- **What it did.** The card covers the home, kitchen B and the whole route, and closing the card takes
  the route away too. Of the 310 listed homes, 104 are wholly under their own card. It's 145 at 390 by
  664, 175 at 800 by 360, and none at 1024 by 768 or 1400 by 900.

### Bug 3: Escape doesn't cancel a slider's drag if the mouse then moves at all

- **Input.** Drag Longest ride from 5 minutes to 12, and press Escape with the button still down. Move
  the mouse one pixel, across or down, and let go.
- **Right answer.** It stays at 5. The help says that Escape cancels a drag, and README.md that an
  interrupted drag is taken back. A handle stays put after the same steps.
- **What it did.** It went back to 5, jumped to 12 again, and saved 12. Corner limit does the same, from
  16 to 59. Escape holds only if the mouse is quite still until the button is up.

### For the owner to decide

1. **The cut-outs of one fit hold back the next, and the page doesn't suggest removing them.** Fit it for
   me, choose 3 minutes, and fit again. It ends at 48 slow and 31 missed. With the five cut-outs removed
   first it ends at 18 and 41, and from the circle at 12 and 34. At 2 minutes it's 41 and 21, against
   2 and 38, and 2 and 22.
2. **An exact polygon can stray well off the curve where there are no homes.** In 20 zones, at the lowest
   exact limit, four had a corner over 100 m from any curve, and the farthest was about 180 m. That
   matters only for an address that isn't on the map. No hole missed every cut-out, at any limit.

### What was tried

- **Random sessions.** About 4,500 steps by mouse, keys and touch, with keys, the wheel or a second finger
  in the middle of a drag. After each step the stored plan was the one on the page, and nothing panicked.
- **The map.** Drags and pointing at homes at each zoom, double taps, dark and forced colors, and windows
  down to 350 by 225. By a separate count, the arrow keys can take a kitchen to all 375 junctions.
- **The lists.** Each order of the Homes table, odd searches, and a search left in place for Export.
- **Saved work.** 200 Undos and Redos, storage that the browser blocks, and Back to a page that had to
  load again after another tab had changed the plan.
- **Speed, in the browser.** With 40 handles and five cut-outs of 12, the export took 1.4 seconds and a
  fit 24. Neither those, nor listing ten such plans, held the page up for over 0.2 seconds.
