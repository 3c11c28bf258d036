test "a signal is seen at once, before it has canceled anything"
    with Signals = sockets.FakeSignals.new() {
  :held(level, _) = Signals.catch(signals, false, grace.ms()) else panic("they can be caught")
  expect may_go_on(Interrupt { level })

  Signals.scheduled.push(signals[each(0..signals.size)])
  expect not may_go_on(Interrupt { level }) and not tasks.is_canceled()
  _ = Signals.release(level, false)
}
