# Playground Fall Zone Planner

A web page for fitting swings, slides and climbers into one yard. It grows the clear space around
each piece, shows what's in the way, outlines the mulch and totals the bags and edging boards. It has
no server, and keeps the plan in the browser.

It's written in Stet, whose pages are experimental. This one has been tried only in Chromium.

    stet run --watch    # serves it at http://127.0.0.1:8080
    stet test           # runs the tests
    stet prove          # proves the claims
    stet release        # writes the site to site/dist

## Using it

1. The first visit opens an example with three problems to mend. **Start your own yard** clears it.
2. Add the trees, fences and other things that are already there, and then the equipment. If the
   yard isn't a rectangle, cover the rest with **Off limits**. For pieces that are bolted together,
   add a **Playset**, or use **Join to…** at the foot of a piece's panel.
3. Copy each piece's size, height and clear space from its instructions. A field takes `6`,
   `6 ft 3 in`, `74 1/2"` or `1.9 m`, and printed forms such as `6 ft. 3 in.` and `6'-2-1/2"`.
   An entry that's refused changes nothing, and a notice says so as you leave its field.
4. Drag and turn the pieces until they all pass, or press **Find a clear spot**.
5. **Materials** has the shopping list. **Build sheet** is for printing, and **Copy link** puts the
   whole plan in a link for the other families. The ⋯ menu has files and the keyboard shortcuts.

A pass means that the figures you entered fit. It isn't a safety inspection. The starting depths and
prices, and the hints about "usual" figures, are rules of thumb and haven't been checked against a
standard.

## Pressing and dragging

- **A press is only a click or a tap** until the pointer has gone more than 4 px from where it went
  down, or 15 px for a finger or a pen. Until then it selects, and changes nothing, on the handle too.
  From then on it's a drag, measured from where it went down, even if it comes back close.
- **One finger** drags a piece, or turns it by its handle, just as a mouse does, at any zoom and
  without scrolling the page. A finger that starts on the lawn scrolls the page, or pans the plan if
  that's zoomed in.
- **A drag moves a piece as far as the pointer went** in the window, in steps of 3 in, and the handle
  turns it to face the pointer. A press doesn't scroll to its piece. If the page scrolls or the plan
  zooms during a drag, that moves nothing.

## Playsets

A playset is two or more pieces of equipment that are bolted together. This is how the rules on the
rest of this page read for one.

- **It's one piece.** It has a name and one badge, and counts once in the verdict. It passes only if
  neither it nor any part has a warning. Each part keeps its name, figures, hints and ticks, and
  counts toward the 40 items.
- **Joining and detaching** move nothing, and change no bed, bag or board. Joined playsets merge,
  under the name of the one that was picked. **Remove** takes out one part, and a last part becomes
  an ordinary piece. So does a part that's alone in a file, a link or a saved plan, when that's opened.
- **Its own parts** may touch, overlap and stand in each other's all-round space, and their zones may
  overlap, shareable or not. But no part may stand in another's arc or lane, and no two arcs or
  lanes may overlap, though they may touch. A slide's lane is its run-out at just its own width.
- **It has come apart** unless every part can be reached from every other, part by part, over gaps of
  6 in or less.
- **Toward everything else,** each part is checked as a piece is, with its full run-out, and is an
  attraction. A run between two of its parts, or to one of its swings or tire swings, doesn't count
  against its own arcs. It still counts against any other.
- **It moves whole,** and turns about the selected part's center, unless **Move this part alone**
  is chosen. That choice lasts until something else is selected. The yard's edge, or a smaller yard,
  moves it just enough to keep every center inside, and a change that leaves no room for that is
  refused with a notice.
- **At a slant,** each part's place is rounded to the nearest inch each way, and the part remembers
  what was rounded off. Its own parts are checked against each other at their exact places, so
  turning changes neither its shape nor those warnings. Everything else goes by the rounded places,
  which are the ones on the build sheet. What was rounded off is forgotten when a part is detached,
  or when a part is moved alone and that leaves them all square to the yard.
- **Find a clear spot** and **Duplicate** act on the whole, and warnings between its own parts don't
  stop the search. Adding or duplicating one adds every part or, with a notice, none.

## Mulch that's already down

Each piece of equipment, and each part of a playset, has a tick: **Its mulch is already down**. It
means that the piece's own beds, as they're drawn now, are full to that piece's depth. Those are the
beds under its all-round space and its arc or run-out, as far as the yard's edge.

- **That mulch isn't bought again.** The bags, the volume, the cost and each family's share leave it
  out, even where another piece shares the ground. A piece that needs it deeper there gets just the
  difference. With **One big bed**, the mulch between the zones is still bought.
- **The order is never short.** Where other mulch meets a ticked bed's slanted side, up to an inch
  along that side is bought again. It's exact where all sides are square with the yard.
- **The shopping list and the build sheet** name the ticked pieces, and say how many fewer bags that
  makes. The square feet, the edging, the warnings and the verdict are as they are without the ticks.
- **Mulch stays where it was put.** A change that alters any of a ticked piece's own beds, or its
  depth, clears its tick, with a notice that names it. One Undo takes back the change and restores
  the tick. During a drag, the totals are those that letting go would give.
- **Other changes keep it.** That goes by the ground that each bed covers. So a square climber keeps
  its tick through a quarter turn, and a new size of yard clears one only if it moves the piece, or
  cuts more or less off a bed. A bed counts even if it's inside another, as a short run-out's can be.
- **A new piece or a duplicate isn't ticked,** and removing a piece forgets its mulch.
- **Ticks are saved** with the plan, in files and in links, and ticking is one step to undo. An older
  plan opens with nothing ticked.

## The rules that it keeps

It's proved that the warnings, the beds, the order and the bill are worked out from the plan's own
items as this table says. The gaps that several rules share are under
[Where the proofs stop](#where-the-proofs-stop).

| Rule | What's proved | What's only tested |
|-|-|-|
| Each item has the right ground. | Every item, arc, run-out and lane is the circle or rectangle that its size, place, turn and figures give. The all-round space reaches out from the piece by its clear space. | That each step of a turn is five degrees, and that the 72 straight sides which stand in for a curve lie only just outside it. |
| Zones overlap without a warning only when both are marked as shareable. | Two separate pieces get the warning exactly when their zones meet and aren't both shareable. If either passes, their children can land on the same ground only when both are marked, and never in an arc or a run-out. | That zones which are clearly apart get no warning. |
| A piece with a figure that's blank or 0 never passes. | It gets a warning for each such figure that it needs, and a new piece starts with none filled in. With no height, it gets the chart's deepest mulch. The verdict asks for attention exactly when something has a warning. The totals count as unfinished exactly when a figure is missing, or a piece over 10 ft has no depth of its own. | The hints about usual figures. |
| A fall hits nothing. | If a piece passes, a child who lands in its all-round space, arc or run-out is inside the yard, off any off-limits ground, and on no other item but a part of its own playset. | |
| A run across a swing's arc gets a warning. | The swing gets one exactly when the straight run between the centers of two other attractions enters its arc, apart from the runs that [a playset](#playsets) doesn't count. A run is checked in steps of under half an inch, so one that clips less than that can be missed. | |
| Joining hides nothing outside the playset. | Joining changes only which playset an item is in. A part keeps every warning about a missing figure or depth, the yard's edge or anything outside the playset, apart from those same runs. Any of them stops the whole playset from passing. | That joining and detaching change no bed, bag or board, and that a playset counts once in the verdict. |
| In a playset that passes, no part stands in another's arc or lane. | That holds at the parts' exact places, and no two arcs or lanes overlap there. Once its places are rounded to the inch, a part may be drawn inside an arc or a lane, but by less than 2 in. A playset is warned that it has come apart exactly when a gap of over 6 in splits its parts in two. | That parts which only touch get no warning. A gap between two corners can read a hundredth of an inch short. |
| Moving or turning a whole playset never changes its shape, or the warnings between its own parts. | Its exact shape and those warnings stay the same, and no other item moves. It goes where it's wanted unless the yard's edge stops a part's center, and a move with no turn is never refused. A smaller yard moves it whole, by just enough, and is refused exactly when its parts' centers can't all fit. | That a turn is refused only when it doesn't fit, that places are rounded to the nearest inch, and that turning back restores them. |
| Where zones meet, the surfacing takes the greater depth. | Each spot is counted once, at the greatest depth of the beds over it. Wherever a child can land in the yard gets at least that piece's depth. That's the chart's or the instructions', whichever is greater, and a higher fall never gets less from the chart. Each bed's sides touch its zone. **One big bed** adds the smallest octagon around the beds, at the shallowest of their depths. | |
| The bags on the list fill every bed, whatever is ticked and however it's turned. | The bags, and the volume in cubic inches, are never less than the beds as they're drawn still lack, with the extra for settling. That goes by a grid of points 1/100,000 in apart, wherever the grid is laid. They're the least that fills the beds as measured. That's exact along a side that's square with the yard, and within an inch of a slanted one. With everything ticked and no big bed, there's nothing to buy. | The square feet, and turning the volume into cubic feet and yards. That in all, the order is over by at most a 1 in strip along each slanted side. Finding the trees, sheds and off-limits ground that a bed covers, which agrees with a separate model to a fiftieth of an inch. |
| A tick never adds a bag, and changes no warning, bed or board. | Ticking more pieces never gives more bags, and gives the same warnings, beds, area, edge and boards. The bags to buy and the bags saved always add up to the order with nothing ticked. The pieces to be named on the list are just the ticked ones. | |
| No tick outlasts a change to its piece's beds or depth. | The check after a change keeps a tick only if each of its piece's beds covers just the same ground, at the same depth. It leaves no new item ticked, reports each piece that loses its tick, and changes nothing else. It always keeps a tick if the piece's beds and the yard's size are untouched. | That the page makes this check on every edit and drag. It makes none on removing a piece or opening a plan. That a tick survives a quarter turn or a new size of yard which leaves its beds on the same ground. |
| Bags and boards are rounded up to whole numbers. | The boards are the fewest that cover the measured edge, in the fewest rows that hold the deepest mulch as it's poured. No mulch is poured higher than those rows. The bill is the price of the bags and the boards, and the families' shares cover it. | Finding and measuring the edge. In random yards its length agrees with a separate model to a hundredth of an inch, plus 1 part in 90,000, and its boards have mulch on the inside only. |
| An edit changes only what it's meant to. | An item is stored as it's given, with its center kept in the yard. Adding, changing, detaching or removing one leaves the rest of the plan alone, except that a playset's last part becomes an ordinary piece. Resizing the yard only moves items. A playset is added whole and separate, or not at all. Freeing a plan's lone parts changes nothing else. | That a playset is added whenever there's room for it, and that lone parts are freed whenever a plan is opened. |
| **Find a clear spot** picks a spot that's clear. | It changes only the piece's place and turn, as does the search for a new item's place. The spot is checked on every call, and that check misses no warning that the piece would get or cause by being there, other than those between its own parts. | That it finds a spot. It tries a grid of places, so it can miss a tight fit. That a new item lands clear, if it can. One that fits nowhere is added anyway, and a duplicate then gets a notice. |
| Selecting a piece never changes the plan. | Nothing. | All of it, with a mouse and an emulated finger, on a piece and on its handle. A pen's 15 px are tested without a page. |
| A drag moves a piece as far as the pointer went. | Just that the plan puts a piece where it's asked to, unless the yard's edge stops it. | Turning the pointer's path into that place, with a mouse and an emulated finger, on four sizes of screen, zoomed in or not, and on a page that scrolls. No real phone has been tried. |

### Where the proofs stop

- **The page.** That it shows the answers for the current plan is only tested. So are reading
  lengths, dragging, undo, saving, sharing, and all that's drawn or worded, such as the badges, the
  notices, the shopping list and the build sheet.
- **Slanted rectangles.** What's proved about where a child lands leaves out the outermost fifth of an
  inch of any rectangle that's at a slant, whether it's an item, an arc, a run-out or a lane. Of a
  circle, or a rectangle that's square to the yard, it leaves out just the edge itself.
- **Crashes and hangs.** Nothing is proved about a calculation that crashes or never ends.

The rules' code is in `site/src/rules`, which has no state and no views. Start with
`proofs/survey.stet`, `proofs/playset.stet` and `proofs/ticks.stet` there, which give the harms that a
plan must never lead to.

## Where the brief was silent

- **Shareable** is a tick on a piece's all-round space. A swing's arc and a slide's run-out are never
  shared, and no piece may stand in another's zone, unless they're parts of one playset.
- **A swing's arc** is as wide as its frame, and a tire swing's is a circle. **A run-out** is as wide
  as the slide with its side clearance.
- **Attractions** are the equipment, sandboxes, picnic tables and gates. A crossed arc stops the
  swing from passing, even if a fence would block the run. A run to a swing doesn't count against
  that swing's own arc, from any side.
- **Off limits** is a rectangle of ground that isn't yours, and is handled like a shed. A piece
  doesn't pass if any of its zones reaches into it or lies in it, though they may touch. It isn't an
  attraction, and doesn't stop a run. A fence is only in the way, and doesn't rule out the ground
  beyond it.
- **A figure is missing** if it's blank or 0, whether it was typed or came in a saved plan, a file or
  a link. A piece with no fall height gets the deepest mulch, and a missing clearance is drawn as
  zero. A piece over 10 ft needs a depth of its own.
- **A figure that's less than usual** gets a hint in its field, under its piece in the list and on
  the build sheet. A hint changes no verdict or total.
- **Lengths** are whole inches. A piece's figures are rounded up, and the yard and boards down.
- **Inches may follow feet** only if the feet are a whole number and the inches are under 12. Anything
  else after feet is refused, as in `6.5 ft 3 in` and `6'-15"`. So a length that's given twice, as in
  `4.9 ft 59 in` or `6 ft 183 cm`, is never added up.
- **A hyphen** in a length may join feet to inches, as in `6'-3"` or `6' - 3"`, or a whole number to
  its fraction, as in `74-1/2"`. It's refused where it may be a minus sign, as in `6' -3"` and
  `74 - 1/2"`, or a range, as in `6-8 ft` and `1 ft-18 in`.
- **A full stop** may follow "ft" or "in". A point that touches both the unit before it and a digit
  after it is refused, as in `6 ft.11 in` or `6'.5"`, since it could be a decimal point instead.
- **Mulch** is counted under the equipment too. It stops at the yard's edge, but doesn't go around a
  tree, a shed or off-limits ground. The shopping list names each of those that a bed covers part of,
  and not one that a bed only touches. The count is exact where a bed's sides run along or across the
  yard. A slanted side adds up to an inch along its length, so turning a piece can add a few bags.
- **Edging** runs round every bed and any lawn that the beds enclose. It's stacked in the fewest
  rows that hold the deepest mulch as it's poured, which is its settled depth plus the extra for
  settling. Level with the top is enough, and the offcuts are used. Its length is rounded up to a
  whole inch, except that up to a twentieth of an inch over is taken for a rounding error.
- **A duplicate** with no clear spot is still added, on top of its original, with a notice that names
  it.
- **A name** on the drawing goes under its item. If it would be outside the yard there, or against
  another name or item, it goes on its item or over it, or else nearby with a line to it. Names cover
  one another only if the drawing has no room left.
- **Every side of the edging** has its length on the build sheet, to the nearest inch. A side with no
  room for that has a letter, and its length is listed under the drawing. A twentieth of an inch is
  taken for a rounding error, and not for a side.
- **A yard** is a rectangle from 5 to 200 ft each way, with up to 40 items. Dragging gets choppy near
  those limits, and adding a piece or a playset can take two or three seconds.

## Limits that the owner has settled

- **The edging doesn't go round off-limits ground.** It can cut across it, and keeping it on your
  own ground may then take more boards than the list has.
- **A board's height loses its fraction.** One of 11¼ in counts as 11 in, which can add a row.
- **A part that's detached at a slant and joined again** has lost its exact place, so it may get a
  warning though nothing has moved.
- **A sandbox that a bed covers** is counted, and the shopping list doesn't name it.
- **Find a clear spot can miss a tight fit,** as in a yard that's only just wide enough.
- **Opening a link replaces the saved plan,** once you agree. That goes for every tab of the
  browser, and only the tab that opened it can undo it.

## Stet's parts

The page uses the starter's look, icons, tabs, menus, dialogs, toasts, tooltips, shortcuts, uploads,
extra/zoomable, extra/undo and extra/data_table. It leaves out extra/panes, since the panels have one
useful width and are stacked on a phone. The shopping list is a receipt with notes under each line,
so it's a list and not a data table, and so is the key to the edging's letters. Each playset has a
table of its own on the build sheet, in place of data_table's groups, which fold and draw only the
rows in view. The list of pieces isn't extra/tree_view, since its rows hold warnings and never fold.
Dragging a piece doesn't use extra/gestures, which has its own idea of a tap, and measures from an
element that may move.
