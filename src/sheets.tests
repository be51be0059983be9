test "an answer that's off by one bit doesn't match" {
  with Sheets = Sheet {} {
    Sheets.set_unknowns(0, 1, [1.0, 0.0])
    expect Sheets.matches(0, 1, [0.0]) and not Sheets.matches(0, 1, [-0.0])
  }
}
