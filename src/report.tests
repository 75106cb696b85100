test "the last line counts each verdict in its own place" {
  expect summary([:unproven, :too_slow, :unproven, :pass, :too_slow, :unproven])
    == "6 batches: 1 passed, 2 failed as too slow, 3 failed as unproven\n"
  expect summary([:too_slow]) == "1 batch: 0 passed, 1 failed as too slow, 0 failed as unproven\n"
}
