import test_tabs { open_tab, role, wait }

test "the bay has blue water and a green island" with test_tabs {
  tab = open_tab("/")
  tab.resize(1500, 1000)
  wait(100ms)
  water = tab.color_at(role(:img, "The bay"), 750.0, 480.0)
  island = tab.color_at(role(:img, "The bay"), 255.0, 575.0)
  expect water.b > water.g and island.g > island.b
}
