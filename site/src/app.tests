import test_tabs { css, open_tab }
import ./page_helpers { causes }

with test_tabs

test "choosing a layout draws its board" {
  tab = open_tab("/")
  expect tab.count(css(".up .legend")) == 61
  tab.click(css("label", showing: "Macropad"))
  expect tab.texts(css(".up .legend")).join("") == "QWEASDZXC"
}

test "flipping the board mirrors its keys" {
  tab = open_tab("/")
  tab.click(css("label", showing: "Macropad"))
  expect tab.attribute(css(".up .legend", text: "Q"), "x") == "154"
  tab.click("Flip")
  expect tab.texts(css(".facing")) == ["Back mirrored, USB on the right"]
  expect tab.attribute(css(".up .legend", text: "Q"), "x") == "{688 - 154}"
}

test "the first screen traces an example, and then whichever keys are clicked" {
  tab = open_tab("/")
  expect causes(tab)
    == ["A break in row 3 between “J” and “K” 5 keys", "The controller's pin for column 3 5 keys"]
  tab.click("Bring them all back")
  expect causes(tab) == []
  tab.click("G, responds")
  expect causes(tab) == ["A bad diode joint at “G” 1 key"]
  tab.click(css("label", showing: "Macropad"))
  expect causes(tab) == ["The controller's pin for column 3 3 keys"]
}
