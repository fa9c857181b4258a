// Clicks, keys and reloads that nobody thought to try.
import test_tabs

import ./player { open_room }

with test_tabs

test "clicking about at random breaks nothing" {
  set_time_limit(120s)
  open_room(:wednesday, 1).run_random_steps(40)
}
