import test_tabs { css, open_tab }
import ../steps { enter }

with test_tabs

test "the example's zones are drawn to its figures" {
  tab = open_tab("/")
  expect tab.count(css(".zone.around")) == 5 and tab.count(css(".zone.shareable")) == 3

  // The swings are 9 ft wide at (48 ft, 13 ft), and reach 12 ft each way.
  expect tab.attribute(css(".zone.arc"), "points") == "630,12 630,300 522,300 522,12"

  // The slide's foot is at 15 ft 6 in, and its run-out is 7 ft long and 14 ft wide.
  expect tab.attribute(css(".zone.run_out"), "points") == "186,186 186,270 18,270 18,186"
}

test "the lawn and its rulers follow the yard's size" {
  tab = open_tab("/")
  tab.click("Yard")
  enter(tab, "Yard, left to right", "16")
  enter(tab, "Yard, top to bottom", "10")
  expect tab.count(css(".lawn[width='192'][height='120']")) == 1
  expect tab.texts(css(".ruler")) == ["0′", "5′", "10′", "15′", "0′", "5′", "10′"]
  expect tab.texts(css(".ruler[x='180']")) == ["15′"]
}
