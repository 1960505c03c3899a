# Reviews

## 2027-01-09, at bbcab89

One small bug was found. No verdict, exported file or stored plan was wrong.

### Bug: a ride's card can give a road that's shorter than the straight line

- **Input.** With nothing stored, in Everbridge, open Homes, tick List every home, and choose
  42 Fisher Avenue.
- **Right answer.** The distance by road is at least the straight one, since no way between two
  points is shorter than that. The route on the map runs from the kitchen right up to the home.
- **What it did.** The card says "0.06 km by road, 0.08 km in a straight line". 76 Juniper Street has
  0.05 and 0.07, and 27 Fisher Avenue has 0.57 and 0.58. By a separate count, 26 of the starting
  plan's 1,146 homes are like this.

### For the owner to decide

Each was seen in Everbridge, and most look deliberate. "The five" are cut-outs at 42 Mason Lane,
74 Chestnut Street, 59 Juniper Street, 43 Glover Lane and 35 Potter Lane, in that order.

1. **A corner isn't always rounded to the nearest, as the ticket asks, and the Export tab doesn't say
   when.** With the five, a limit of 49 and 4 places, (0.028074, 0.016625) is written as
   (0.0280, 0.0166). README.md and the help allow it, and the lists of homes are still right. It
   happened at some limit in 31 of 117 fitted zones at 4 places, and in 9 at 5.
2. **Fewer places often leave no exact polygon.** The five are exact with 40 corners at 6 places, and
   at no limit at 5. Of the 117 fitted zones, all had one at 6, but 20 had none at 5 and 76 had none
   at 4. More corners can do worse: at 4 places the starting circle changes 2 homes at 17, and 4 at 18.
3. **Choosing decimal places stops a fit, with no word of it.** Press Fit it for me, and within a
   second open Export and choose 5. The zone stayed at 91 slow and 57 missed, and was offered for
   download. Left alone, the fit ends at 19 and 25. Any change stops a fit, but README.md doesn't say
   so, and the ticket says that this choice makes no difference to the zone.
4. **Add a kitchen passes over homes that have no route.** Close all five bridges, and 180 included
   homes have none. Add two kitchens, and it's still 180. README.md says that one opens by "the
   included home that waits longest".
5. **Rounding each stretch to a second changes some verdicts.** 79 Fisher Avenue is shown as quick, at
   4:58, though its unrounded ride is 5:03. 99 Elm Street is shown at 5:01, and takes 4:57. Eight homes
   of the starting plan are on the other side of 5 minutes, and the largest error is 7 seconds.
6. **A double click on a cut-out's Remove removes two,** since the next row moves under the pointer.
   It takes two Undos to get both back.

### What was tried

- **The export, in Chromium.** 702 files, for the starting circle, the five and a fitted zone, at every
  limit and number of places. A separate program checked their digits, corner counts, directions, lists
  of homes and the page's figures, with its own route search and test of inside. The copied text was
  the download's.
- **The rules, from a caller that isn't committed.** About 1,100 fitted, pulled-about and tiny zones
  each got a polygon at every limit and number of places, with the count that the chart has. In 810
  zones, no more cut-outs lacked a hole than the page would say. 21,000 towns each had five bridges
  and no address twice. The slowest of 74 fits from wild zones took 14 seconds, as a native build.
- **Saved work.** Twelve plans put aside and the last one listed reopened; storage that's really full;
  a plan and a list that are cut short; two tabs pressing at the same moment; New town during another
  tab's fit; and a tab that was frozen, or came back by Back. Nothing was lost without a warning.
- **The controls.** Double clicks on buttons, Escape and the right button in a drag, Undo in the search
  box and the help, and the Export tab on a phone.
