import test_tabs { css, open_tab, wait }

with test_tabs

// A test can't listen, so it's the tested claim in sound.stet that notices a hum that plays on.
test "turning the sound off cuts a hum short, by any means and from any tab" {
  set_time_limit(120s)
  (tab, other) = (open_tab("/"), open_tab("/"))
  for way in 0..3 {
    tab.click(css("#move-step"))
    match way {
      0 => tab.click("Turn the sound off")
      1 => tab.press("m")
      else => other.press("m")
    }

    wait(100ms)
    expect tab.is_visible("Turn the sound on")
    tab.press("m")
    tab.click("Start over")
  }
}
