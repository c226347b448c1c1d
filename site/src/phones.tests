// What can be seen and reached on a small touch screen.
import test_tabs { BoundingBox, BrowserTab, css, open_blank_tab }
import ./app

with test_tabs

fn open_phone(address: Str, width: Int, height: Int) -> BrowserTab {
  tab = open_blank_tab()
  tab.add_touch_screen()
  tab.resize(width, height)
  tab.visit(address)
  tab
}

test "on a narrow phone, the step slider can be dragged to the last step" {
  set_time_limit(2m)
  (width, height) = each((320, 568), (344, 690), (360, 740))
  tab = open_phone("/", width, height)
  slider = tab.bounding_box("Step")
  expect tab.is_visible("Step 1 of 8") and slider.width >= 60.0
  tab.finger_down("Step", 8.0, slider.height / 2.0)
  tab.finger_move("Step", slider.width - 1.0, slider.height / 2.0)
  tab.finger_up()
  expect tab.is_visible("Step 8 of 8") and not tab.overflows_horizontally(css("html"))
}
