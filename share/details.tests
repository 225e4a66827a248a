test "a second number isn't run into the first" {
  expect dialed("555-0142 / 555-0143") == "5550142"
}
