test "a watcher gets every report since its count, or is told that it's too far behind" {
  var state = State {}, tx = Tx.for_test()
  state.publish(edit tx, List.filled_by(10_002, docking => Report.resume(docking)))

  expect state.reports_after(10_002)?.size == 0
  expect (state.reports_after(10_000) else []) == [:resume(10_000), :resume(10_001)]
  expect (state.reports_after(2) else []).first() == Report.resume(2)
  expect state.reports_after(1) is none
}
