import system { FakeStdout }

test "the survey prints each distance or refusal" {
  var stdout = FakeStdout.new()
  with Console = edit stdout { main() }
  expect stdout.out.utf8_lossy() == """
    The temple wall                10 shots  42137 mm
    Again                           5 shots  42137 mm
    A leaf's edge in the beam       2 shots  refused: a leaf or some other surface shares the beam
    Measured past the leaf         13 shots  42137 mm, behind a leaf at 6480 mm
    Past a much brighter leaf      11 shots  6480 mm, which may be the leaf
    The leaf hides the wall         6 shots  refused: the surface is nearer than the range allows
    One frequency slips             8 shots  42137 mm
    After lunch, in the sun        10 shots  42137 mm
    A gap in the canopy              1 shot  refused: the echo is too faint
    A control distance, 10 rounds  71 shots  80000 mm from 10 distances, with a spread of 1 mm

    """
}
