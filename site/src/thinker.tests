import test_tabs { open_tab, wait }
import ./acting { click_cells, open_duel }
import ./reading { moves_made }

with test_tabs

data NoWorker {}

NoWorker is Device {
  fn may_have_workers(self) -> Bool { false }
}

test "Heaven still answers where no worker can be started" with Device = NoWorker {} {
  tab = open_tab("/")
  click_cells(tab, "h3 f5")
  wait(5s)
  expect tab.is_visible("Your move") and moves_made(tab) == 3
  expect Device.may_have_workers.calls.size == 1
}

test "a hint still comes where no worker can be started" with Device = NoWorker {} {
  tab = open_duel()
  click_cells(tab, "h3 f5 g4 h4")
  tab.click("Hint")
  wait(1s)
  expect tab.is_visible("Hint: 9 at h3 merges into f5, making 12.")
}
