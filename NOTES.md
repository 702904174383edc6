# Notes

## Open questions
- **Which exit is closed, and does the retest count?** The spec doesn't say. Each exit is closed in turn, for the whole rehearsal, and a schedule is acceptable only if it passes every retest.
- **Where is an unplaced group?** It's taken to be kept out of the waiting areas, so the figures leave it out. A schedule with an unplaced group is never acceptable.
- **How fast do pilgrims walk?** The spec gives no figures, so speeds follow Weidmann's curve for ordinary pedestrians. They haven't been fitted to Hajj crowds.

## Rules that must always hold
1. Nobody is lost or counted twice, at a merge or anywhere else, and people are counted in whole numbers.
2. A group is released all at once, or not at all.
3. Every group is released inside its permitted window, or listed as unplaced.
4. A schedule that goes over the density limit anywhere, even in a waiting area, for one step, or only with an exit closed, is never called acceptable.
5. A schedule that leaves anybody behind is never called acceptable.
6. Nobody is sent to a closed exit.
