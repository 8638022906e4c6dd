import system { FakeLog, FakeStdout }

test "the demo prints each plan with its evidence" {
  var stdout = FakeStdout.new()
  code = with Console = edit stdout, Log = FakeLog.new() { main() }
  expect code == 0
  expect stdout.out.utf8_lossy() == """
    3 presses can run every job:
      flyers -> posters -> tickets
      menus -> labels
      maps
    Fewer can't, since no two of these can share one: flyers, menus, maps

    With only direct arrows, it takes 4:
      flyers
      menus -> posters -> tickets
      labels
      maps
    Fewer can't, since these jobs: flyers, menus, tickets, labels, maps
    can only come just after these: posters

    The most power in use at once is 14 kW: posters, maps

    """
}
