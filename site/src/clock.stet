// The device's time, for whatever has to change on the screen even if the server can't be reached.
import tab

pub var now = Clock.now()

task tick {
  // A locked phone stops its timers, so this mustn't wait for the next turn when it's unlocked.
  restart on tab.visible

  loop {
    @now = Clock.now()
    await sleep(5s)
  }
}
