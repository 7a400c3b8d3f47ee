import system { FakeLog, FakeStdout }

test "the demo dispatches each call to the right method" {
  var stdout = FakeStdout.new()
  code = with Console = edit stdout, Log = FakeLog.new() { main() }
  expect code == 0
  expect stdout.out.utf8_lossy() == """
    List: start 4, mask 11, methods print get set size
      as Sequence, it runs set
      as Sized, it runs size
      it isn't Hashable
    Symbol: start 2, mask 1, methods print hash
      as Hashable, it runs hash
      it isn't Sized
    Refused: class Hen inherits from itself: Hen -> Egg -> Hen

    """
}
