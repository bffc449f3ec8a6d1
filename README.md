# Playground Fall Zone Planner

This web page helps parents fit swings, slides and climbers into one yard. It grows the clear space
around each piece, shows what's in the way, and totals the bags of mulch and the edging boards. It
has no server, and keeps the plan in your browser.

**A pass isn't a safety inspection.** It only means that the figures you entered fit. The starting
depths and prices, and the hints about "usual" figures, are rules of thumb that haven't been checked
against a standard.

## Run it

The page is written in Stet, whose pages are experimental, and has been tried only in Chromium. Run
these commands in this folder.

    stet run --watch    # serves the page at http://127.0.0.1:8080
    stet test           # runs the tests
    stet prove          # proves the claims
    stet release        # writes the site to site/dist

## Plan a yard

Your first visit opens an example with three problems to mend. These steps replace it with a yard
that has one climber.

1. Press **Start your own yard**. Enter `30` for **Yard, left to right** and `25` for **Yard, top to
   bottom**. A plain number is in feet here.
2. Press **Climber**. The verdict at the top says "1 of 1 piece needs attention", since the climber
   has no figures yet.
3. Enter `4` for **Width**, `4` for **Length**, `5` for **Fall height** and `6` for **Clear space
   all round**. The verdict now says **"The piece passes"**.
4. Open **Materials**, and press **Square corners**. The list has **120 bags** of mulch and **16
   boards**, for $710.00.

That's a bed of 16 by 16 ft, 9 in deep, with a quarter more mulch for settling, in bags of 2 cu ft.
Its 64 ft of edge take two rows of 8 ft boards.

In your own yard, first add the trees, fences and other things that are already there. If the yard
isn't a rectangle, cover the rest with **Off limits**. Then add the equipment, and copy each piece's
figures from its instructions. For pieces that are bolted together, add a **Playset**, or use **Join
to…** in a piece's panel. Drag and turn the pieces until they all pass, or press **Find a clear
spot**.

**Build sheet** is for printing, and **Copy link** shares the plan with the other families. The ⋯
menu has files and the keyboard shortcuts.

## What's proved and what's only tested

A proof covers every plan, and a test covers only the cases that it tries. Rules 1 to 14 of
[those that must always hold](#rules-that-must-always-hold) are proved, as they're worded there.
It's also proved that the warnings, the beds, the order and the bill come from the plan's own items.

| Subject | Proved | Only tested |
|-|-|-|
| Warnings (1 to 5) | A piece that passes has all its figures and its clear space. | Zones that are clearly apart get no warning. |
| Playsets (6 to 8) | Joining hides nothing outside, and moving keeps the shape. | Parts that only touch get no warning. |
| Mulch (9 to 12) | The bags fill every bed to its depth. | The square feet, cubic feet and cubic yards are right. |
| Boards (13) | The boards cover the edge as it's measured. | The edge is found and measured correctly. |
| Edits (14) | An edit changes only what it's meant to. | The search finds a clear spot, for a new item too. |
| Dragging (15, 16) | Nothing is proved about the pointer. | A click only selects, and a drag follows the pointer. |

These are only tested too:

- **The page shows the answers for the current plan.** That includes all that's drawn or worded, and
  also reading lengths, undo, saving and sharing.
- **Each step of a turn is five degrees,** and the 72 straight sides that stand in for a curve lie
  only just outside it.
- **The page checks the ticks after every edit and drag.** It makes no check on removing a piece or
  opening a plan.
- **The rules that are grouped by subject hold,** where they go beyond the numbered ones. The one
  exception is how closely a side of a bed is measured, which is proved. The bound on how much the
  whole order is over isn't.

The edge's length agrees with a separate model to a hundredth of an inch, plus 1 part in 90,000, and
its boards have mulch on the inside only. The items that a bed covers agree with a model to a
fiftieth of an inch. Dragging is tested with a mouse and an emulated finger, on four sizes of
screen, zoomed and scrolled. A pen is tested without a page, and no real phone has been tried.

The proofs have two gaps:

- What's proved about where a child lands leaves out the outermost fifth of an inch of a slanted
  rectangle, whether that's an item, an arc, a run-out or a lane. Of a circle, or a rectangle that's
  square to the yard, it leaves out just the edge itself.
- Nothing is proved about a calculation that crashes or never ends.

## Rules that must always hold

A piece's *zones* are its all-round space and any arc or run-out. A *bed* is the mulch under a zone.
A *tick* says that a piece's mulch is already down.

1. **Each item has the right ground.** Every item, arc, run-out and lane is the circle or rectangle
   that its size, place, turn and figures give. The all-round space reaches out by the clear space.
2. **A fall hits nothing.** If a piece passes, a child who lands in any of its zones is inside the
   yard, off any off-limits ground, and on no other item but a part of its own playset.
3. **Zones overlap without a warning only when both are marked as shareable.** Two separate pieces
   get the warning exactly when their zones meet and aren't both shareable. If either passes, their
   children can land on the same ground only when both are marked, and never in an arc or a run-out.
4. **A piece with a figure that's blank or 0 never passes.** It gets a warning for each one that it
   needs, and a new piece starts with none filled in. The verdict asks for attention exactly when
   something has a warning. The totals count as unfinished exactly when a figure is missing, or a
   piece over 10 ft has no depth of its own.
5. **A run across a swing's arc gets a warning.** The swing gets one exactly when the straight run
   between the centers of two other attractions enters its arc, apart from the runs that
   [a playset](#playsets) doesn't count. A run is checked in steps of under half an inch, so one
   that clips less than that can be missed.
6. **Joining hides nothing outside the playset.** It changes only which playset an item is in. A
   part keeps every warning about a missing figure or depth, the yard's edge or anything outside the
   playset, apart from those same runs. Any warning stops the whole playset from passing.
7. **In a playset that passes, no part stands in another's arc or lane,** and no two arcs or lanes
   overlap. That holds at the parts' exact places, and as they're drawn, a part is less than 2 in
   inside one. A playset is warned that it has come apart exactly when a gap of over 6 in splits its
   parts in two.
8. **Moving or turning a whole playset never changes its shape, or the warnings between its parts.**
   No other item moves. A piece goes where it's wanted unless the yard's edge stops a part's center,
   and a move with no turn is never refused. A smaller yard moves a playset whole, by just enough,
   and is refused exactly when its parts' centers can't all fit.
9. **Where zones meet, the surfacing takes the greater depth.** Each spot is counted once, and
   wherever a child can land in the yard gets at least that piece's depth. That's the chart's or the
   instructions', whichever is greater. A higher fall never gets less from the chart, and a piece
   with no height gets the chart's deepest. Each bed's sides touch its zone, and **One big bed**
   adds the smallest octagon around the beds, at the shallowest of their depths.
10. **The bags on the list fill every bed, whatever is ticked and however it's turned.** The bags
    and the cubic inches are never less than the drawn beds still lack, with the extra for settling.
    That goes by a grid of points 1/100,000 in apart, wherever it's laid. They're the least that
    fills the beds as measured. With everything ticked and no big bed, there's nothing to buy.
11. **A tick never adds a bag, and changes no warning, bed, area, edge or board.** The bags to buy
    and the bags saved add up to the order with nothing ticked. The pieces to be named on the list
    are just the ticked ones.
12. **No tick outlasts a change to its piece's beds or depth.** The check after a change keeps a
    tick only if each of those beds covers just the same ground, at the same depth. It always keeps
    one if the beds and the yard's size are untouched. It leaves no new item ticked, reports each
    piece that loses its tick, and changes nothing else.
13. **Bags and boards are rounded up to whole numbers.** The boards are the fewest that cover the
    measured edge, in the fewest rows that hold the deepest mulch as it's poured. No mulch is poured
    higher than those rows. The bill is the price of the bags and the boards, and the families'
    shares cover it.
14. **An edit changes only what it's meant to.**
    - An item is stored as it's given, with its center kept in the yard. Adding, changing, detaching
      or removing one leaves the rest alone, except that a playset's last part becomes an ordinary
      piece.
    - Resizing the yard only moves items, and freeing a plan's lone parts changes nothing else.
    - A playset is added whole and separate, or not at all.
    - **Find a clear spot** changes only a piece's place and turn, as does the search for a new
      item's place. The spot is checked on every call. That check misses no warning that the piece
      would get or cause by being there, other than those between its own parts.
15. **Selecting a piece never changes the plan.**
16. **A drag moves a piece as far as the pointer went.**

## The other rules, by subject

### The yard and what's in it

- A yard is a rectangle from 5 to 200 ft each way, with up to 40 items. Near those limits, dragging
  gets choppy, and adding a piece or a playset can take two or three seconds.
- **Off limits** is a rectangle of ground that isn't yours, and is handled like a shed. A zone may
  touch it, but may not reach into it or lie in it. It doesn't stop a run. A fence is only in the
  way, and doesn't rule out the ground beyond it.
- The search for a clear spot tries a grid of places, so it can miss a tight fit, as in a yard
  that's only just wide enough.
- A new item goes in a clear spot if one is found, and is added anyway if none is. A duplicate is
  then on top of its original, with a notice that names it.

### Zones and warnings

- Marking a piece as shareable applies to its all-round space. Even then, no separate piece may
  stand in it.
- A swing's arc is as wide as its frame, and a tire swing's is a circle. A run-out is as wide as the
  slide with its side clearance.
- The attractions are the equipment, sandboxes, picnic tables and gates. A crossed arc stops the
  swing from passing, even if a fence would block the run. A run to a swing doesn't count against
  that swing's own arc, from any side.
- A 0 is a missing figure whether it was typed or came in a saved plan, a file or a link. A missing
  clearance is drawn as zero. A piece over 10 ft needs a depth of its own to pass.
- A figure that's less than usual gets a hint in its field, under its piece in the list and on the
  build sheet. A hint changes no verdict or total.

### Lengths

- A field takes `6`, `6 ft 3 in`, `74 1/2"` or `1.9 m`, and printed forms such as `6 ft. 3 in.` and
  `6'-2-1/2"`. An entry that's refused changes nothing, and a notice says so as you leave its field.
- Lengths are kept in whole inches. A piece's figures are rounded up, and the yard and the boards
  down. So a board that's 11¼ in high counts as 11 in, which can add a row.
- Inches may follow feet only if the feet are a whole number and the inches are under 12. Anything
  else after feet is refused, as in `6.5 ft 3 in` and `6'-15"`. So a length that's given twice, as
  in `4.9 ft 59 in` or `6 ft 183 cm`, is never added up.
- A hyphen may join feet to inches, as in `6'-3"` or `6' - 3"`, or a whole number to its fraction,
  as in `74-1/2"`. It's refused where it may be a minus sign, as in `6' -3"` and `74 - 1/2"`, or a
  range, as in `6-8 ft` and `1 ft-18 in`.
- A full stop may follow "ft" or "in". After `'`, "foot" or "feet" it may end the length or come
  before a fraction, so `6'. 1/2 in` is read and `6 feet. 3 in` is refused. A point that touches
  both a unit and a digit, as in `6 ft.11 in` or `6'.5"`, is refused, since it could be a decimal
  point.

### Playsets

- A playset is two or more pieces of equipment that are bolted together. It has a name and one
  badge, and counts once in the verdict. Each part keeps its name, figures, hints, shareable mark
  and tick, and counts toward the 40 items.
- Joining and detaching move nothing, and change no bed, bag or board. Joined playsets merge, under
  the name of the one that was picked. **Remove** takes out one part. A part that's alone in a file,
  a link or a saved plan opens as an ordinary piece.
- Its own parts may touch, overlap and stand in each other's all-round space, and their zones may
  overlap, shareable or not. They may touch an arc or a lane, and those may touch each other. A
  slide's lane is its run-out at just its own width. A gap between two corners can read a hundredth
  of an inch short.
- Toward everything else, each part is checked as a piece is, with its full run-out, and is an
  attraction. A run between two of its parts, or to one of its swings or tire swings, doesn't count
  against its own arcs. It still counts against any other.
- It moves whole, and turns about the selected part's center, unless **Move this part alone** is
  chosen. That choice lasts until something else is selected. A turn is refused only if the yard
  can't hold every center, and a change that's refused gets a notice.
- At a slant, each part's place is rounded to the nearest inch each way, and the part remembers what
  was rounded off, so turning back restores it. Only the checks between its own parts go by the
  exact places. Everything else goes by the rounded ones, which are on the build sheet.
- What was rounded off is forgotten when a part is moved alone and that leaves them all square to
  the yard. It's also forgotten when a part is detached, so one that's joined again at a slant may
  get a warning though nothing has moved.
- **Find a clear spot** and **Duplicate** act on the whole playset, and warnings between its own
  parts don't stop the search. A playset is added whenever there's room for it, and otherwise a
  notice says why not.

### Mulch and edging

- The mulch is measured exactly along a side that's square to the yard, and to within an inch along
  a slanted one, whether that bed is to be filled or is already full. The order is over by at most a
  1 in strip along each slanted side, so turning a piece can add a few bags.
- Mulch is counted under the equipment too. It stops at the yard's edge, but doesn't go around
  anything in the yard. The shopping list names each tree, shed or off-limits ground that a bed
  covers part of, and not one that a bed only touches. It names nothing else, not even a sandbox.
- The edging runs round every bed and any lawn that the beds enclose. It doesn't go round off-limits
  ground, so keeping it on your own ground can take more boards than the list has.
- Mulch is poured to its settled depth plus the extra for settling. Boards that are level with the
  top of that are enough, and their offcuts are used.
- The edge's length is rounded up to a whole inch. Up to a twentieth of an inch is taken for a
  rounding error, both in that total and as a side of its own.

### Mulch that's already down

- Each piece of equipment, and each part of a playset, has a tick: **Its mulch is already down**. It
  means that the piece's own beds, as they're drawn now, are full to its depth as far as the yard's
  edge.
- The bags, the volume, the cost and each family's share leave that mulch out, even where another
  piece shares the ground. A piece that needs it deeper there gets just the difference. With **One
  big bed**, the mulch between the zones is still bought.
- The shopping list and the build sheet name the ticked pieces, and say how many fewer bags that
  makes.
- A change that clears a tick gets a notice that names the piece. One Undo takes back the change and
  restores the tick. During a drag, the totals are those that letting go would give.
- A change that leaves each bed on the same ground, at the same depth, keeps the tick. So a square
  climber keeps it through a quarter turn, and a new size of yard clears it only by moving the
  piece, or cutting more or less off a bed. A bed counts even if it's inside another, as a short
  run-out's can be.
- A duplicate isn't ticked, and removing a piece forgets its mulch. Ticking is one step to undo.

### Saving and sharing

- The whole plan, with its ticks, is kept in the browser, in files and in links. An older plan opens
  with nothing ticked.
- Opening a link or a file replaces the saved plan, once you agree. You aren't asked if you have the
  example or that same plan. The plan is replaced in every tab of the browser, and only the tab that
  opened the new one can undo that, so save a file first to keep yours.

### Pressing and dragging

- A press is only a click or a tap until the pointer has gone more than 4 px from where it went
  down, or 15 px for a finger or a pen. Until then it selects, on the handle too. From then on it's
  a drag, measured from where it went down, even if it comes back close.
- A drag moves a piece in steps of 3 in, and the handle turns it to face the pointer. The pointer is
  measured in the window, so a scroll or a zoom during a drag moves nothing. A press doesn't scroll
  to its piece.
- One finger drags or turns a piece just as a mouse does, at any zoom and without scrolling the
  page. A finger that starts on the lawn scrolls the page, or pans the plan if that's zoomed in.

### The drawing

- A name goes under its item. If it would be outside the yard there, or against another name or
  item, it goes on its item or over it, or else nearby with a line to it. Names cover one another
  only if the drawing has no room left.
- Every side of the edging has its length on the build sheet, to the nearest inch. A side with no
  room for that has a letter, and its length is listed under the drawing.

## For the next programmer

The code is in `site/src`, and each subject's tests are beside it.

- `rules/` has no state and no views. Start with `proofs/survey.stet`, `proofs/playset.stet` and
  `proofs/ticks.stet` there, which give the harms that a plan must never lead to.
- `state/` has what the page remembers. Edits go through `edits.stet` to `saved.stet`, and
  `yard.stet` has the plan and the answers that are shown.
- `views/` draws them.
- The tests build their yards with `rules/samples.tests`, and work the page with `steps.tests`.

The page uses Stet's starter look, icons, tabs, menus, dialogs, toasts, tooltips, shortcuts,
uploads, extra/zoomable, extra/undo and extra/data_table. It leaves out these parts:

- It doesn't use extra/panes, since the panels have one useful width and are stacked on a phone.
- The shopping list is a receipt with notes under each line, so it's a list and not a data table,
  and so is the key to the edging's letters.
- Each playset has a table of its own on the build sheet, since data_table's groups fold and draw
  only the rows in view.
- The list of pieces isn't extra/tree_view, since its rows hold warnings and never fold.
- Dragging doesn't use extra/gestures, which has its own idea of a tap, and measures from an element
  that may move.
