// Compose's two buttons are for clicking again and again, so they have to stay where they are.
import test_tabs { wait }

import ./reading { aim_at, fields_of, open_sized, press_at }

with test_tabs

test "ten clicks on one spot walk through the powers" {
  set_time_limit(3m)
  (width, height) = each((1280, 800), (390, 750))
  tab = open_sized(width, height, "topic=compose&f=2_1_1247994&g=2_1_1247994")
  (spot, gap) = (aim_at(tab, "Use product as f"), each(0ms, 150ms, 700ms))
  for power in ["64 -7 39000", "1345 -1017 2048"] {
    for _ in 0..5 {
      press_at(tab, spot)
      wait(gap)
      expect fields_of(tab, "g") == ["2", "1", "1247994"]
    }

    expect fields_of(tab, "f").join(" ") == power
  }
}
