# Playground Fall Zone Planner

A web page for fitting swings, slides and climbers into one yard. It grows the clear space around
each piece, shows what's in the way, outlines the mulch and totals the bags and edging boards. It has
no server, and keeps the plan in the browser.

It's written in Stet, whose pages are experimental. This one has been tried only in Chromium.

    stet run --watch    # serves it at http://127.0.0.1:8080
    stet test           # runs the tests
    stet prove          # proves the claims
    stet release        # writes the site to site/dist

## Using it

1. The first visit opens an example with three problems to mend. **Start your own yard** clears it.
2. Add the trees, fences and other things that are already there, and then the equipment. If the
   yard isn't a rectangle, cover the rest with **Off limits**. For pieces that are bolted together,
   add a **Playset**, or use **Join to…** at the foot of a piece's panel.
3. Copy each piece's size, height and clear space from its instructions. A field takes `6`,
   `6 ft 3 in`, `74 1/2"` or `1.9 m`, and printed forms such as `6 ft. 3 in.` and `6'-2-1/2"`.
   An entry that's refused changes nothing, and a notice says so as you leave its field.
4. Drag and turn the pieces until they all pass, or press **Find a clear spot**.
5. **Materials** has the shopping list. **Build sheet** is for printing, and **Copy link** puts the
   whole plan in a link for the other families. The ⋯ menu has files and the keyboard shortcuts.

A pass means that the figures you entered fit. It isn't a safety inspection. The starting depths and
prices, and the hints about "usual" figures, are rules of thumb and haven't been checked against a
standard.

## Playsets

A playset is two or more pieces of equipment that are bolted together. This is how the rules on the
rest of this page read for one.

- **It's one piece.** It has a name and one badge, and counts once in the verdict. It passes only if
  neither it nor any part has a warning. Each part keeps its name, figures, hints and ticks, and
  counts toward the 40 items.
- **Joining and detaching** move nothing, and change no bed, bag or board. Joined playsets merge,
  under the name of the one that was picked. **Remove** takes out one part, and a last part becomes
  an ordinary piece.
- **Its own parts** may touch, overlap and stand in each other's all-round space, and their zones may
  overlap, shareable or not. But no part may stand in another's arc or lane, and no two arcs or
  lanes may overlap, though they may touch. A slide's lane is its run-out at just its own width.
- **It has come apart** unless every part can be reached from every other, part by part, over gaps of
  6 in or less.
- **Toward everything else,** each part is checked as a piece is, with its full run-out, and is an
  attraction. A run between two of its parts, or to one of its swings or tire swings, doesn't count
  against its own arcs. It still counts against any other.
- **It moves whole,** and turns about the selected part's center, unless **Move this part alone**
  is chosen. That choice lasts until something else is selected. The yard's edge, or a smaller yard,
  moves it just enough to keep every center inside, and a change that leaves no room for that is
  refused with a notice.
- **At a slant,** each part's place is rounded to the nearest inch each way, and the part remembers
  what was rounded off. Its own parts are checked against each other at their exact places, so
  turning changes neither its shape nor those warnings. Everything else goes by the rounded places,
  which are the ones on the build sheet. What was rounded off is forgotten when a part is detached,
  or when a part is moved alone and that leaves them all square to the yard.
- **Find a clear spot** and **Duplicate** act on the whole, and warnings between its own parts don't
  stop the search. Adding or duplicating one adds every part or, with a notice, none.

## Mulch that's already down

Each piece of equipment, and each part of a playset, has a tick: **Its mulch is already down**. It
means that the piece's own beds, as they're drawn now, are full to that piece's depth. Those are the
beds under its all-round space and its arc or run-out, as far as the yard's edge.

- **That mulch isn't bought again.** The bags, the volume, the cost and each family's share leave it
  out, even where another piece shares the ground. A piece that needs it deeper there gets just the
  difference. With **One big bed**, the mulch between the zones is still bought.
- **The shopping list and the build sheet** name the ticked pieces, and say how many fewer bags that
  makes. The square feet, the edging, the warnings and the verdict are as they are without the ticks.
- **Mulch stays where it was put.** A change that alters any of a ticked piece's own beds, or its
  depth, clears its tick, with a notice that names it. One Undo takes back the change and restores
  the tick. During a drag, the totals are those that letting go would give.
- **Other changes keep it.** That goes by the ground that each bed covers. So a square climber keeps
  its tick through a quarter turn, and a new size of yard clears one only if it moves the piece, or
  cuts more or less off a bed. A bed counts even if it's inside another, as a short run-out's can be.
- **A new piece or a duplicate isn't ticked,** and removing a piece forgets its mulch.
- **Ticks are saved** with the plan, in files and in links, and ticking is one step to undo. An older
  plan opens with nothing ticked.

## The rules that it keeps

All of these are in `site/src/rules`, which has no state and no views. The page shows a `Survey` of
the plan. It's proved that this has the plan's own items, that each has exactly the warnings that it
deserves, and that its beds, layers, order and bill are the ones below. The harms that a plan must
never lead to are in `proofs/survey.stet`, `proofs/playset.stet` and `proofs/ticks.stet` there, which
are a good place to start reading.

| Rule | What's proved | What's only tested |
|-|-|-|
| Each item has the right ground. | Every body, arc, run-out and lane is the circle or the rectangle that its item's kind, size, place, turn and figures give. The all-round space is the body grown by the clearance. | That the 72 directions are really five degrees apart, and that a curve's straight sides lie only just outside it. |
| Zones overlap without a warning only when both are marked as shareable. | Two items that aren't in one playset get the warning exactly when a pair of their zones meet and aren't both shareable. If a piece passes, a child from it can land on the same ground as one from another piece only when both are marked, and never in an arc or a run-out. | That zones which are clearly apart don't meet. |
| A piece with a figure that's blank or 0 never passes. | It has a warning for each such figure that its kind needs, and a new piece starts with no figures. A height that's blank or 0 gets the chart's deepest mulch. The verdict asks for attention exactly when something has a warning. The totals count as unfinished exactly when a figure or a depth is missing. | That the badges, the marks and the build sheet show a piece with any kind of warning as not passing. The hints about usual figures. |
| A fall hits nothing. | If a piece passes, a child who lands within its all-round clearance, or in its arc or run-out, is inside the yard, on no other item outside its own playset, and on no off-limits ground. | |
| A run across a swing's arc gets a warning. | The run between the centers of any two other attractions gets one exactly when one of its 10,000 steps is inside the arc, unless it's between two parts of that swing's playset or to one of that playset's swings. A step is under half an inch, so a run that clips less than that can be missed. | The line that's drawn for it. |
| Joining hides nothing outside the playset. | Joining changes nothing about any item but which playset it's in. A part keeps every warning for a missing figure or depth, for the yard's edge and for anything outside the playset, but for the runs that don't count, and any of them stops the whole playset from passing. | That joining and detaching change no bed, bag or board. The names, and that a playset counts once in the verdict. |
| In a playset that passes, no part stands in another's arc or lane. | At their exact places, no part meets another's arc or lane. If neither of two parts is rounded, no point of one, or of its arc or lane, is in the other's arc or lane. If they are, then as they're drawn, no point of one is as much as 2 inches inside. A playset is warned that it has come apart exactly when its parts fall into two groups, with a gap of over 6 in between each part of one and each of the other. | That parts which only touch get no warning. A gap is measured in the 72 directions, so one between two corners can read a hundredth of an inch short. |
| Moving or turning a whole playset never changes its shape, or the warnings between its own parts. | Each part keeps its exact place and turn relative to the others, nothing else moves, and those warnings stay the same. It goes where it's wanted unless a part's center is on the yard's edge, and only a turn can be refused. A smaller yard moves its parts all alike, by just enough, and is refused exactly when two are too far apart for it. | That a turn is refused only when it doesn't fit, that it's rounded to the nearest inch, and that turning back restores the rounded places too. |
| Where zones meet, the surfacing takes the greater depth. | All of the yard is counted once, at the greatest depth of the beds over it. Wherever a child can land in the yard gets at least that piece's depth, and a higher fall never gets less from the chart. Each bed's sides touch its zone, and its depth is the chart's or the instructions', whichever is greater. The only other bed is the one big bed, which is the smallest octagon around the rest, at the shallowest of their depths. | |
| The bags on the list fill every bed, with the mulch that's already down. | No point of a bed is counted at less than the bed's depth. Nothing is counted beyond a side that runs along or across the yard, or more than an inch beyond a slanted one. The bags are the fewest that bring all that's counted up to its depth, with the extra for settling. Only the ticked pieces' own beds are taken to be full, and deeper mulch in one place makes up for none in another. | That the count matches the beds' volume as polygons, and turning it into square feet, cubic feet and yards. Finding the trees, sheds and off-limits ground that a bed covers, which agrees with a separate model to a fiftieth of an inch. |
| A tick never adds a bag, and changes no warning, bed or board. | Ticking more pieces never gives more bags, and gives the same warnings, beds, surfaced area, edge and boards. The bags and the number saved add up to the same, whatever is ticked. With nothing ticked, none are saved, and the order is the one for all of the mulch. The pieces to be named are just the ticked ones. | How the list and the sheet word that. |
| No tick outlasts a change to its piece's beds or depth. | When a changed plan is checked against the one before, a piece keeps its tick only if each of its beds has the same depth, and holds just the same points of the yard. A new item never has one. A piece whose beds and yard are untouched keeps its tick, each that loses one is reported, and nothing else is changed. | That the page makes this check on every edit and drag. It makes none on removing a piece or opening a plan. That a tick is kept whenever a bed covers the same ground with other sides or in another size of yard, which agrees with a separate model. The notice. |
| Bags and boards are rounded up to whole numbers. | The boards are the fewest that cover the traced edge in whole inches, in the fewest rows that hold the deepest mulch as it's poured. No mulch in the yard is poured higher than those rows. The bill is their price and the bags', and the families' shares cover it. | Tracing and measuring the edge. In random yards its length agrees with a separate model to a hundredth of an inch, plus 1 part in 90,000, and its boards have mulch on the inside only. |

It's also proved that a plan stores an item as it's given, but for keeping its center in the yard,
that adding, replacing, detaching or removing one leaves the rest of the plan alone, but for freeing
a playset's last part, and that resizing the yard only moves them. A playset is proved to be added
whole and separate, or not at all. **Find a clear spot**, and the search for a new item's place, are
proved to change only its place and turn. That a spot is clear is checked on every call, and it's
proved that this check misses no warning that the piece would get or cause there, other than those
between its own parts. Finding a spot is only tested. The search tries a grid of places, so it can
miss a tight fit, and a new item that fits nowhere is added anyway.

Where the proofs stop:

- **Slanted rectangles.** Directions are rounded, so the claims about where a child lands leave out
  the outermost fifth of an inch of any body, arc, run-out, lane or off-limits ground that's a
  rectangle at a slant. They leave out nothing of a circle, or of a rectangle that's square to the
  yard, but the edge itself.
- **Calls that return.** Nothing is proved about a call that panics or never ends.
- **The page.** That it surveys the current plan is only tested. So are reading lengths, dragging,
  undo, saving, sharing, where a new item lands, and everything else that's drawn or worded.

## Where the brief was silent

- **Shareable** is a tick on a piece's all-round space. A swing's arc and a slide's run-out are never
  shared, and no piece may stand in another's zone, unless they're parts of one playset.
- **A swing's arc** is as wide as its frame, and a tire swing's is a circle. **A run-out** is as wide
  as the slide with its side clearance.
- **Attractions** are the equipment, sandboxes, picnic tables and gates. A crossed arc stops the
  swing from passing, even if a fence would block the run. A run to a swing doesn't count against
  that swing's own arc, from any side.
- **Off limits** is a rectangle of ground that isn't yours, and is handled like a shed. A piece
  doesn't pass if any of its zones reaches into it or lies in it, though they may touch. It isn't an
  attraction, and doesn't stop a run. A fence is only in the way, and doesn't rule out the ground
  beyond it.
- **A figure is missing** if it's blank or 0, whether it was typed or came in a saved plan, a file or
  a link. A piece with no fall height gets the deepest mulch, and a missing clearance is drawn as
  zero. A piece over 10 ft needs a depth of its own.
- **A figure that's less than usual** gets a hint in its field, under its piece in the list and on
  the build sheet. A hint changes no verdict or total.
- **Lengths** are whole inches. A piece's figures are rounded up, and the yard and boards down.
- **Only inches may follow feet.** A length that's given twice, as in `6 ft 183 cm` or `6 ft 72 in`,
  is refused.
- **A hyphen** in a length may join feet to inches, as in `6'-3"` or `6' - 3"`, or a whole number to
  its fraction, as in `74-1/2"`. It's refused where it may be a minus sign, as in `6' -3"` and
  `74 - 1/2"`, or a range, as in `6-8 ft` and `1 ft-18 in`.
- **A full stop** may follow "ft" or "in". A point that touches both the unit before it and a digit
  after it is refused, as in `6 ft.11 in` or `6'.5"`, since it could be a decimal point instead.
- **Mulch** is counted under the equipment too. It stops at the yard's edge, but doesn't go around a
  tree, a shed or off-limits ground. The shopping list names each of those that a bed covers part of,
  and not one that a bed only touches. The count is exact where a bed's sides run along or across the
  yard. A slanted side adds up to an inch along its length, so turning a piece can add a few bags.
- **Edging** runs round every bed and any lawn that the beds enclose. It's stacked in the fewest
  rows that hold the deepest mulch as it's poured, which is its settled depth plus the extra for
  settling. Level with the top is enough, and the offcuts are used. Its length is rounded up to a
  whole inch, except that up to a twentieth of an inch over is taken for a rounding error.
- **A name** on the drawing goes under its item. If it would be outside the yard there, or against
  another name or item, it goes on its item or over it, or else nearby with a line to it. Names cover
  one another only if the drawing has no room left.
- **Every side of the edging** has its length on the build sheet, to the nearest inch. A side with no
  room for that has a letter, and its length is listed under the drawing. A twentieth of an inch is
  taken for a rounding error, and not for a side.
- **A yard** is a rectangle from 5 to 200 ft each way, with up to 40 items. Dragging gets choppy near
  those limits, and adding a piece or a playset can take two or three seconds.

## Stet's parts

The page uses the starter's look, icons, tabs, menus, dialogs, toasts, tooltips, shortcuts, uploads,
extra/zoomable, extra/undo and extra/data_table. It leaves out extra/panes, since the panels have one
useful width and are stacked on a phone. The shopping list is a receipt with notes under each line,
so it's a list and not a data table, and so is the key to the edging's letters. Each playset has a
table of its own on the build sheet, in place of data_table's groups, which fold and draw only the
rows in view. The list of pieces isn't extra/tree_view, since its rows hold warnings and never fold.
