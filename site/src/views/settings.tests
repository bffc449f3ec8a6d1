import test_tabs { css }
import ../rules/samples { piece }
import ../steps { enter, open_yard, verdict, warnings }

with test_tabs

test "ground that's blocked off as the Yard tab advises fails a piece on it" {
  tab = open_yard([piece(:climber, 360, 180, height: 48)], width: 480, length: 360)
  tab.click("Yard")
  expect tab.texts(css("aside .panel > small"))[0]
    == "Measure to the edges of your ground. If the yard isn't a rectangle, cover the rest with Off limits."

  tab.click("Add off limits")
  expect (tab.value("Width"), tab.value("Length")) == ("10 ft", "10 ft")
  expect verdict(tab) == "The piece passes"
  enter(tab, "Name", "Next door")
  enter(tab, "Width", "20")
  enter(tab, "Length", "30")
  enter(tab, "From the left", "30")
  enter(tab, "From the top", "15")
  tab.reload()
  expect verdict(tab) == "1 of 1 piece needs attention"
  expect warnings(tab) == ["Its clear space reaches into off-limits ground: Next door."]
}
