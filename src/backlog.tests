// A backlog to which client 0 has just added this many bytes for each of two others.
fn after_news(bytes: Int, now: MonotonicTime) -> Backlog {
  var unread = empty(now)
  mail =
    [0, 1, 2].map(to => Letter { to, text: "x".repeat(if to == 0 { 500_000 } else { bytes - 1 }) })
  unread.add_news(mail, 0, now)
  unread
}

test "a player may fall 64 KB further behind than a reader at 250 kbit/s" {
  now = Clock.monotonic()
  unread = after_news(62_500, now)
  (time, left) = each((0s, 62_500), (1s, 31_250), (2s, 0), (1h, 0))
  expect unread.max_waiting(now + time) == left + 65_536
}

test "a room is busy while its backlog is over 96 KB" {
  now = Clock.monotonic()
  expect not after_news(98_304, now).is_busy(now)
  expect after_news(98_305, now).is_busy(now)
  expect not after_news(98_305, now).is_busy(now + 1ms)
}
