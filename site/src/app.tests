// The tests of each subject are in page_tests/.
import test_tabs

import ./page_tests/helpers/driving { open }

with test_tabs

test "random use breaks nothing" {
  set_time_limit(5m)
  open().run_random_steps(100)
}
