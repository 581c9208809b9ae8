import system { FakeLog, FakeStdout }

test "the books reveal their publisher, and the publisher reveals its city" {
  var stdout = FakeStdout.new()
  code = with Console = edit stdout, Log = FakeLog.new() { main() }
  expect code == 0
  expect stdout.out.utf8_lossy() == """
    Entities
    book: Tide Tables = Tide tables (1921)
    book: Salt Marshes = The Salt Marshes
    book: Salt Marshes II
    book: Alpine Flora
    publisher: University Press = The Press
    publisher: Univ. Press
    city: Cambridge = Cantab.

    Links
    University Press issued Tide Tables
    University Press issued Salt Marshes
    University Press is in Cambridge
    University Press issued Salt Marshes II
    Univ. Press issued Alpine Flora

    Why Cantab. is Cambridge
    #0 Salt Marshes = The Salt Marshes, scoring 0.95 from a start of 0.95
    #1 Tide Tables = Tide tables (1921), scoring 0.9 from a start of 0.9
    #2 University Press = The Press, scoring 0.85 from a start of 0.35
      +0.25 University Press issued Tide Tables, and The Press issued Tide tables (1921) (see #1)
      +0.25 University Press issued Salt Marshes, and The Press issued The Salt Marshes (see #0)
    #3 Cambridge = Cantab., scoring 0.85 from a start of 0.6
      +0.25 University Press is in Cambridge, and The Press is in Cantab. (see #2)

    """
}
