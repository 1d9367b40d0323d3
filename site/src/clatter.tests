import test_tabs { open_tab, wait }
import ./audience { headline }

with test_tabs

test "a wave runs to its end with the sound on, and muting outlasts a reload" {
  set_time_limit(120s)
  tab = open_tab("/")
  tab.set_frame_rate(25)
  expect tab.is_checked("Sound")
  tab.click("Tip the top")
  wait(2200ms)
  expect headline(tab) == "Presenting the Sorceress"
  tab.click("Sound")
  tab.reload()
  expect not tab.is_checked("Sound")
}

test "a damaged sound setting is replaced, and no copy of it is kept" {
  set_time_limit(120s)
  tab = open_tab("/")
  tab.store(:local, "sound", "\{oops")
  tab.reload()
  expect tab.is_checked("Sound")
  tab.click("Sound")
  expect tab.stored_keys(:local) == ["sound"] and tab.stored(:local, "sound") == "false"
}
