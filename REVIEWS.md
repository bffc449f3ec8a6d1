# Reviews

Bugs 1 to 5 below have been fixed. The owner has settled the six questions: each stays as README.md
has it.

## 2027-01-09, of 8f525cc

**What I tried,** all on the built page in Chromium:

- 450 random yards against a model of my own, for their warnings, area, bags, edge, boards and the
  sides on the build sheet. They agreed, but for bug 1.
- About 800 random steps on ticked pieces and playsets, with an Undo and a Redo after each change.
  A tick was cleared just when its beds or depth changed, and links opened the same plans.
- 44 ways to write a length, odd prices and bag sizes, 16 ways to leave a half-typed field, two
  tabs, taps on a phone's screen, and printing a sheet of 40 pieces to PDF.
- The largest plans. The slowest step took under 4 s, and nothing panicked.

Below, the yard is 60 by 50 ft, with the starting supplies and depths. A place is a center, from the
left and then from the top. A climber is 4 by 4 ft, not turned and shareable, with a 5 ft fall height
and 6 ft of clear space.

### Bugs

**1. With mulch already down, the order can be too small to fill the beds.**

- **Input:** climbers at (15 ft, 15 ft) and (25 ft, 15 ft). Choose **One big bed**, and then tick
  **Its mulch is already down** on both.
- **Right answer:** at least 5 bags and 9 cu ft. The big bed has 1,328 sq in outside the climbers'
  own beds: 882 at its four corners, and 223 in each of the two notches between the climbers. At 9 in
  deep, with 25% for settling, that's 8.65 cu ft, or 4.32 bags. SPEC.md rounds bags up, and README.md
  has the rule that the bags on the list fill every bed. The owner asked in an earlier ticket
  (c28e027) that the mulch counted is never less than the beds hold, in cubic feet as well as bags.
- **The page:** 4 bags and 8 cu ft, with no warning.
- **More cases,** with One big bed and every piece ticked:
  - Six climbers, at 15, 30 and 45 ft from the left and 15 and 30 ft from the top, need 47.34 bags,
    so 48. The page says 46.
  - Climbers at (15 ft, 15 ft) and (40 ft, 15 ft), as in case 5 of TICKET.md, need 169.65 cu ft. The
    page's 85 bags are enough, but it says 169 cu ft.

I saw it only with One big bed and a tick, and it was never more than three bags.

**2. A length that's given twice is added up, if one of the two was rounded.**

- **Input:** a climber alone, with Square corners. Enter `4.9 ft 59 in` as its fall height. That's
  1.5 m, in feet and again in inches.
- **Right answer:** it's refused, and nothing changes. README.md says that a length that's given
  twice is refused, and `6.5 ft 78 in` is. A height of 59 in takes 120 bags and 16 boards.
- **The page:** stores 9 ft 10 in with no notice, though the field shows it. The piece passes, with
  160 bags and 24 boards.
- **More cases:** `6.6 ft 79 in` is read as 13 ft 3 in, and `8.2 ft 98 in` as 16 ft 5 in.

### For the owner to decide

Each of these follows README.md, and could still cost a family money or time. I've left out the gaps
that earlier tickets settled.

1. **Should the edging go round off-limits ground?** Make the yard an L, with off-limits ground 44 ft
   wide and 34 ft long at (38 ft, 17 ft). Put climbers at (8 ft, 8 ft), (8 ft, 42 ft) and
   (52 ft, 42 ft), and choose One big bed. All three pass, and the edging cuts across the neighbor's
   ground, with 48 boards. Kept on your own ground, it takes 53. The list says that the mulch there
   is counted, which errs on the safe side, but not that the boards are too few.
2. **Should a board's height keep its fraction?** A 2 by 12 is 11¼ in high, which is just the pour of
   a 9 in bed. But `11 1/4` is stored as 11 in, so two separate climbers with Square corners get two
   rows and 32 boards, where one row and 16 would do. That's $200 more.
3. **Should a part that's detached and joined again keep its exact place?** Take the playset of case 7
   in TICKET.md, and turn it 15° about Tower. It passes. Detach Swing and join it again, and "Tower
   stands in Swing's arc", though nothing has moved. Turn it back, and it still fails, with its parts
   shown just as far apart as when it passed.
4. **Should the list name a sandbox that a bed covers?** With One big bed, climbers at (15 ft, 15 ft)
   and (40 ft, 15 ft) and a sandbox between them, its 25 sq ft get about 12 bags, with no note. A
   tree or a shed there would be named.
5. **Should Find a clear spot try harder in a narrow yard?** In one that's 16 ft 2 in by 60 ft, with a
   climber at (5 ft 4 in, 30 ft), it finds no spot, and says to move something else. The climber is
   alone, and passes at 8 ft 1 in from the left.

## 2027-01-09, of db17fe6

The code is the same as above, so I looked elsewhere, and the numbers go on from that review's. The
yard and the climbers are as they are there, with Square corners.

**What I tried,** all on the built page in Chromium. Touches were emulated, as I had no real phone.

- Dragging and tapping with a finger, and with a mouse when the page is scrolled or the plan is
  zoomed in. That found the three bugs.
- Saving a file, and opening 20: the same one, and others that were cut short, doubled, re-encoded,
  out of range or not plans at all. Each opened or was refused with a notice, and Undo took back each
  that opened.
- Damaged links, a link in a second tab, the Back button, a saved plan that's cut short, and a
  browser whose storage is full.
- Double clicks, prices in German and French browsers, and printing on A4 in dark mode.
- 300 yards that were full of ties: zones and beds that just touch, pieces on the same spot, runs
  along an arc's side, and heights at the chart's limits, with some pieces ticked. Their area, bags,
  boards and count of warnings all agreed with an exact model of my own. Nothing was at a slant.

### Bugs

**3. A finger can't drag a piece.**

- **Input:** on a touch screen of 390 by 844 px, with climbers at (15 ft, 15 ft) and (40 ft, 15 ft),
  drag the first one 50 px to the right with one finger.
- **Right answer:** it goes to (24 ft, 15 ft), as it does with a mouse. SPEC.md has the parents move
  the pieces around, and README.md and the page's welcome both say to drag them.
- **The page:** drops the drag after about 15 px, and the piece is back where it began, with no
  notice. A drag upward scrolls the page instead. The handle for turning does nothing either.
- **More cases:** it's the same at 820 by 1180 and 1440 by 900, in the example yard, and if the piece
  is selected first. After one press of Zoom in, dragging works.
- **As a test,** this fails in site/src/views/yard_map.tests, with the seesaw still at (264, 288).
  The test that's there, which passes, has a second finger down throughout.

      test "one finger drags a piece" {
        tab = open_tab("/")
        tab.finger_down(css("svg.map"), 264.0, 288.0)
        for step in 1..=10 { tab.finger_move(css("svg.map"), 264.0 + 6.0 * F64(step), 288.0) }
        tab.finger_up()
        expect place_of(tab, "Seesaw") == "translate(324 288) rotate(0)"
      }

**4. Clicking a piece that's partly scrolled out of sight can move it by feet.**

- **Input:** in a window of 900 by 700 px, with climbers at (15 ft, 15 ft) and (40 ft, 15 ft), tick
  the first one's mulch and open the second one's panel. Scroll down until the top of the window cuts
  the first in half. Click its lower half, and let the mouse slip 1 px to the right during the click.
- **Right answer:** it's selected, and stays 15 ft from the top, since the mouse went neither up nor
  down. It's still ticked, with 120 bags.
- **The page:** scrolls, and moves it to 12 ft 6 in from the top. Its tick is cleared, and there are
  240 bags. A piece that isn't ticked moves just as far, with no notice, and the build sheet goes by
  the new place.
- **More cases:** a drag straight to the right also ends 2 ft 6 in higher. A finger does the same as
  the mouse, on a phone or a tablet.

**5. A tap that slips by one pixel moves the piece.**

- **Input:** on a touch screen of 390 by 844 px, with climbers at (8 ft, 15 ft) and (40 ft, 15 ft),
  the second of them ticked. Both pass, with 120 bags. Tap the first, slipping 1 px to the left, and
  then the second, slipping 1 px to the right.
- **Right answer:** each is selected, and the plan is unchanged. A tap is how a piece's panel is
  opened, and the browser counts a slip that small as a tap.
- **The page:** moves each by 3 in. The first no longer passes, and no notice says that it moved. The
  second loses its tick, with a notice, and there are 239 bags.
- **More cases:** a slip of 14 px, which is still a tap to the browser, moves a piece 2 ft 6 in.

Undo takes back the moves in bugs 4 and 5, if they're noticed.

### For the owner to decide

6. **Should looking at another family's link cost you your own plan?** Have your plan open, open
   their link in a second tab, choose **Replace it**, which is the only way to see it, and then close
   that tab. The first tab now has their plan too, and its Undo is disabled. Yours is gone, unless
   you'd saved a file or a link. The question does say that it replaces the saved plan.
