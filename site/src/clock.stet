// The server's time, for whatever has to change on the screen even if the server can't be reached.
// The device's clock may be wrong, so it only counts how long has passed since the server answered.
import tab

// The first value is right when the server draws the page, and `hear` replaces it in a browser.
pub var now = Clock.now()

var by_last_answer: Moment? = none
var counted_to = (Clock.now(), Clock.monotonic())

// An answer can be old by the time that it's read, as when it comes while a phone is being locked.
// So it takes two in a row to put the time back.
pub fn hear(server_time: Moment) {
  count_on()
  @now = max(server_time, @by_last_answer else server_time)
  @by_last_answer = server_time
}

// The steady clock may stop while the device sleeps, and the other may be set back, so this goes by
// whichever has moved further.
fn count_on() {
  (wall, steady) = (Clock.now(), Clock.monotonic())
  passed = max(wall - @counted_to.0, steady - @counted_to.1)
  @counted_to = (wall, steady)
  @now += passed
  @by_last_answer = @by_last_answer.map(it => it + passed)
}

task tick {
  // A locked phone stops its timers, so this mustn't wait for the next turn when it's unlocked.
  restart on tab.visible

  loop {
    count_on()
    await sleep(5s)
  }
}
