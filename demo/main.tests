import system { FakeLog, FakeStdout }

test "the house takes one stroke, and the tree another" {
  var stdout = FakeStdout.new()
  with Console = edit stdout, Log = FakeLog.new() { main() }
  expect stdout.out.utf8_lossy() == """
    A box: 1 stroke
      pen down at (0, 0), to (2, 0) (2, 2) (0, 2) (0, 0)
    A house: 1 stroke
      pen down at (0, 0), to (2, 0) (2, 2) (0, 2) (0, 0) (2, 2) (1, 3) (0, 2) (2, 0)
      an odd number of lines meet at (0, 0)
      an odd number of lines meet at (2, 0)
    A house and a tree: 2 strokes
      pen down at (0, 0), to (2, 0) (2, 2) (0, 2) (0, 0) (2, 2) (1, 3) (0, 2) (2, 0)
      pen down at (4, 0), to (6, 0) (5, 3) (4, 0)
      an odd number of lines meet at (0, 0)
      an odd number of lines meet at (2, 0)
      a separate piece has (0, 0)
      a separate piece has (4, 0)

    """
}
