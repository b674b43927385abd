import system { FakeLog, FakeStdout }

test "the house takes one stroke, and the tree, which is nearer to home, one before it" {
  var stdout = FakeStdout.new()
  with Console = edit stdout, Log = FakeLog.new() { expect main() == 0 }
  expect stdout.out.utf8_lossy() == """
    A box: 1 stroke, and 5.0 with the pen up
      hop 5.0, pen down at (2, 0), to (2, 2) (0, 2) (0, 0) (2, 0)
    A house: 1 stroke, and 5.0 with the pen up
      hop 5.0, pen down at (2, 0), to (0, 2) (1, 3) (2, 2) (0, 0) (0, 2) (2, 2) (2, 0) (0, 0)
      an odd number of lines meet at (0, 0)
      an odd number of lines meet at (2, 0)
    A house and a tree: 2 strokes, and 5.0 with the pen up
      hop 1.0, pen down at (6, 0), to (5, 3) (4, 0) (6, 0)
      hop 4.0, pen down at (2, 0), to (0, 2) (1, 3) (2, 2) (0, 0) (0, 2) (2, 2) (2, 0) (0, 0)
      an odd number of lines meet at (0, 0)
      an odd number of lines meet at (2, 0)
      a separate piece has (0, 0)
      a separate piece has (4, 0)

    """
}
