import system { FakeLog, FakeStdout }

test "the demo prints the count after each step" {
  var stdout = FakeStdout.new()
  code = with Console = edit stdout, Log = FakeLog.new() { main() }
  expect code == 0
  expect stdout.out.utf8_lossy().trim() == """
    the chamber             35,000,000 points, 4,828 bytes
    without the floor       26,600,000 points, 32,312 bytes
    with the stalactites    26,607,246 points, 53,505 bytes
    inverted                73,392,754 points, 69,087 bytes
    7,602,319 are below point 30,000,000
    the next is point 30,001,200
    saved and loaded        26,607,246 points, 53,505 bytes
    """
}
