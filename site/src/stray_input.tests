test "a verdict takes the first of a run of clicks, and work takes all but the second" {
  clicks = [0, 1, 2, 3, 4].map(count => PointerEvent { click_count: count })
  expect clicks.filter(is_first_click).map(click => click.click_count) == [0, 1]
  expect clicks.filter(is_second_click).map(click => click.click_count) == [2]
}
