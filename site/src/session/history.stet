// Keeps the game in step with the address and the browser's history.
part of session

// Once the page has been left its game may be out of date, so it makes no more moves in it.
var is_away = false

// An address that names no night opens the first.
fn night_in_address() -> NightNumber {
  number = router.query("night")?.to_int() else return 1
  NightNumber.of(number) else 1
}

pub fn open_night(number: NightNumber) {
  open(number, @cast)
  router.replace("?night={number}")
}

// Back and Forward needn't load the page again, and the kept game may have changed since this page
// was last on show. Opening it also stops any waiting.
fn come_back() { open(night_in_address(), @cast) }

task follow_the_history {
  loop {
    await Window.wait_for(["popstate"])
    come_back()
  }
}

// A browser may freeze a page that's left, with its game and its timers, and thaw it later.
task follow_leaving_and_returning {
  loop {
    await Window.wait_for(["pagehide"])
    @is_away = true
    await Window.wait_for(["pageshow"])
    come_back()
    @is_away = false
  }
}
