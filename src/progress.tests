test "a step is needed only if it comes before every overflow that's known" {
  var findings = Findings()
  findings.note(:overflow(5, 0))
  expect findings.ending().needs_step(4) and not findings.ending().needs_step(6)
}

test "each ending outranks those before it, and a method that differs ends nothing" {
  var findings = Findings()
  findings.note(:differs(:barriers))
  expect findings.ending() == :not_yet

  findings.note_last_line()
  expect findings.ending() == :out_of_loads

  _ = findings.admit(3, Stop { step: 1, row: 0 })
  expect findings.ending() == :stopped

  findings.note(:overflow(1, 2))
  expect findings.ending() == :overflowed(1)

  findings.note(:bad_loads(7, "line 8"))
  findings.note(:overflow(0, 0))
  expect findings.ending() == :bad_loads
}
