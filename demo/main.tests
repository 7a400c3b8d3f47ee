import system { FakeLog, FakeStdout }

test "the demo dispatches each call to the right method" {
  var stdout = FakeStdout.new()
  code = with Console = edit stdout, Log = FakeLog.new() { main() }
  expect code == 0
  expect stdout.out.utf8_lossy() == """
    List: start 4, mask 11, methods Object.print List.get List.set List.size Sized.is_empty
      Sequence.set runs List.set
      Sequence.is_empty runs Sized.is_empty
      it isn't Hashable
      Printable.print runs Object.print
    Symbol: start 2, mask 1, methods Symbol.print Symbol.hash
      Printable.print runs Symbol.print
      Hashable.hash runs Symbol.hash
      it isn't Sized
    Refused: class Hen inherits from itself: Hen -> Egg -> Hen
    Refused: class Key is missing the method hash of Hashable

    """
}
