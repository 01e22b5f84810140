import test_tabs { css, open_tab }

with test_tabs

test "choosing a layout draws its board" {
  tab = open_tab("/")
  expect tab.count(css(".up .legend")) == 61
  tab.click(css("label", showing: "Macropad"))
  expect tab.texts(css(".up .legend")).join("") == "QWEASDZXC"
}

test "flipping the board mirrors its keys" {
  tab = open_tab("/")
  tab.click(css("label", showing: "Macropad"))
  expect tab.attribute(css(".up .legend", text: "Q"), "x") == "154"
  tab.click("Flip")
  expect tab.texts(css(".facing")) == ["Back mirrored, USB on the right"]
  expect tab.attribute(css(".up .legend", text: "Q"), "x") == "{688 - 154}"
}
