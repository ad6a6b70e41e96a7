import system { FakeLog, FakeStdout }

test "the demo works through its list until every total fits" {
  var stdout = FakeStdout.new()
  code = with Console = edit stdout, Log = FakeLog.new() { main() }
  expect code == 0
  expect stdout.out.utf8_lossy().trim_end() == """
    As the returns came in
      Check kiosk: breaks "sales can't be negative", all ±160, north ±160
      Check bakery: all ±2,048,000, north ±2,048,000
      Check florist: all ±150, south ±150
      The budget is short by 1.
      Still outside its tolerance: all
      Still outside its tolerance: south
    After two corrections
      Check florist: all ±150, south ±150
      The budget is short by 1.
      Still outside its tolerance: all
      Still outside its tolerance: south
    After a confirmation, and with time for one more
      Check garage: all ±150, south ±150
      Then every total fits.
    """
}
