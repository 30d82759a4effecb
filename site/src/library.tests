import test_tabs { open_tab }
import ./listening { FakeSpeaker }
import ./reading { score }
import ./sound/speaker { Speaker }

with test_tabs, Speaker = FakeSpeaker {}

test "a tune that she has changed is still there after a reload" {
  tab = open_tab("/")
  tab.type("Your note 2", "5")
  tab.reload()
  expect score(tab) == "711522918700711822716600"
}
