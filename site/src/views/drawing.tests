import test_tabs { css, open_tab }

with test_tabs

test "the example's zones are drawn to its figures" {
  tab = open_tab("/")
  expect tab.count(css(".zone.around")) == 5 and tab.count(css(".zone.shareable")) == 3

  // The swings are 9 ft wide at (48 ft, 13 ft), and reach 12 ft each way.
  expect tab.attribute(css(".zone.arc"), "points") == "630,12 630,300 522,300 522,12"

  // The slide's foot is at 15 ft 6 in, and its run-out is 7 ft long and 14 ft wide.
  expect tab.attribute(css(".zone.run_out"), "points") == "186,186 186,270 18,270 18,186"
}
