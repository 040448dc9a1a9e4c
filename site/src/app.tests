// The page as a whole. tests/ has a file for each of its topics.
import test_tabs
import ./tests/helpers { open_page }

with test_tabs

test "nothing that's clicked or pressed at random breaks the page" {
  set_time_limit(120s)
  open_page("/?reef=3").run_random_steps(60)
}
