# Playground Fall Zone Planner

A web page for fitting swings, slides and climbers into one yard. It grows the clear space around
each piece, shows what's in the way, outlines the mulch and totals the bags and edging boards. It has
no server, and keeps the plan in the browser.

It's written in Stet, whose pages are experimental. This one has been tried only in Chromium.

    stet run --watch    # serves it at http://127.0.0.1:8080
    stet test           # runs the tests
    stet prove          # proves the claims
    stet release        # writes the site to site/dist

## An open question

Should `6 ft.3 in`, with no space after the point, be refused? It's read as 6 ft and 0.3 in, because
a form that has been accepted must keep its meaning. But whoever types it may well mean 6 ft 3 in.

## Using it

1. The first visit opens an example with three problems to mend. **Start your own yard** clears it.
2. Add the trees, fences and other things that are already there, and then the equipment.
3. Copy each piece's size, height and clear space from its instructions. A field takes `6`,
   `6 ft 3 in`, `74 1/2"` or `1.9 m`, and printed forms such as `6 ft. 3 in.` and `6'-2-1/2"`.
4. Drag and turn the pieces until they all pass, or press **Find a clear spot**.
5. **Materials** has the shopping list. **Build sheet** is for printing, and **Copy link** puts the
   whole plan in a link for the other families. The ⋯ menu has files and the keyboard shortcuts.

A pass means that the figures you entered fit. It isn't a safety inspection. The starting depths and
prices, and the hints about "usual" figures, are rules of thumb and haven't been checked against a
standard.

## The rules that it keeps

All of these are in `site/src/rules`, which has no state and no views.

| Rule | What's proved | What's only tested |
|-|-|-|
| Zones overlap without a warning only when both are marked as shareable. | Two pieces get the warning exactly when a pair of their zones meet and aren't both shareable. Zones that have any point in common do meet. | That zones which are clearly apart don't meet. |
| A piece with a missing figure never passes. | It always has a warning, and a new piece starts with no figures. | That the page shows a piece with a warning as not passing. |
| A fall hits nothing. | If a piece passes, a fall from it that lands within its all-round clearance is inside the yard and on no other item, measuring in whole inches. Anything that stands in an arc or a run-out gets a warning too. | That each item, arc and run-out has the right shape and place. |
| A run across a swing's arc gets a warning. | The run between the centers of any two other attractions gets one exactly when one of its 10,000 steps is inside the arc. | The line that's drawn for it. |
| Where zones meet, the surfacing takes the greater depth. | All of the yard is counted once, at the greatest depth of the beds over it. Ground in a zone gets at least that piece's depth, and a higher fall never gets less from the chart. | That the beds are no larger or deeper than they need to be. |
| The bags on the list fill every bed. | No point of a bed is counted at less than the bed's depth. Nothing is counted beyond a side that runs along or across the yard, or more than an inch beyond a slanted one. The bags are the fewest that hold what's counted, with the extra for settling. | That the count matches the beds' volume as polygons, and turning it into square feet, cubic feet and yards. |
| Bags and boards are rounded up to whole numbers. | Each is the least whole number that covers the areas and the edge that it's given. The families' shares cover the bill. | Tracing and measuring the edge, and passing its length to the order. |

It's also proved that **Find a clear spot** never changes a piece's size or figures. That the spot is
clear is checked on every call. The search tries a grid of places, so it can miss a tight fit.

The proofs are about calls that return. Reading lengths, dragging, undo, saving, sharing, and
everything that's drawn or worded are only tested.

## Where the brief was silent

- **Shareable** is a tick on a piece's all-round space. A swing's arc and a slide's run-out are never
  shared, and no piece may stand in another's zone.
- **A swing's arc** is as wide as its frame, and a tire swing's is a circle. **A run-out** is as wide
  as the slide with its side clearance.
- **Attractions** are the equipment, sandboxes, picnic tables and gates. A crossed arc stops the
  swing from passing, even if a fence would block the run. Runs to the swing itself don't count.
- **A missing height** counts as a missing figure. Until it's entered the piece gets the deepest
  mulch, and a missing clearance is drawn as zero. A piece over 10 ft needs a depth of its own.
- **Lengths** are whole inches. A piece's figures are rounded up, and the yard and boards down.
- **A hyphen** in a length may join feet to inches, as in `6'-3"` or `6' - 3"`, or a whole number to
  its fraction, as in `74-1/2"`. It's refused where it may be a minus sign, as in `6' -3"` and
  `74 - 1/2"`, or a range, as in `6-8 ft` and `1 ft-18 in`.
- **A full stop** may follow "ft" or "in", but a point that touches the next digit is a decimal
  point. So `6 ft.3 in` is 6 ft and 0.3 in, and `6 ft.3 in.` is refused, since it could be either.
- **Mulch** is counted under the equipment too. It stops at the yard's edge, but doesn't go around a
  tree or a shed. The count is exact where a bed's sides run along or across the yard. A slanted side
  adds up to an inch along its length, so turning a piece can add a few bags.
- **Edging** runs round every bed and any lawn that the beds enclose. It's stacked to the deepest
  settled depth, and its offcuts are used.
- **A yard** is a rectangle from 5 to 200 ft each way, with up to 40 items. Dragging gets choppy near
  those limits.

## Stet's parts

The page uses the starter's look, icons, tabs, menus, dialogs, toasts, tooltips, shortcuts, uploads,
extra/zoomable, extra/undo and extra/data_table. It leaves out extra/panes, since the panels have one
useful width and are stacked on a phone. The shopping list is a receipt with notes under each line,
so it's a list and not a data table.
