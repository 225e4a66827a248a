// The device's time, for whatever has to change on the screen even if the server can't be reached.
pub var now = Clock.now()

task tick {
  loop {
    await sleep(5s)
    @now = Clock.now()
  }
}
