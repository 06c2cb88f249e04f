import test_tabs { css, open_tab }
import ./player { dotted_lockers, eye, open_lockers }

with test_tabs

test "the first screen has a hundred shut lockers, and the picture to make" {
  tab = open_tab("/")
  expect tab.count(css(".locker")) == 100
  expect open_lockers(tab) == [] and dotted_lockers(tab) == eye()
  expect tab.texts(css(".goal"))
    == ["Puzzle 1 of 24 Hall Monitor Freshman 0% of the outlines cancel"]
  expect tab.count(css(".target .lit")) == eye().size
  for locker in eye() {
    expect tab.count(css(".target .lit[x='{(locker - 1) % 10}'][y='{(locker - 1) / 10}']")) == 1
  }
}
