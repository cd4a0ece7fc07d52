import system { FakeLog, FakeStdout }

test "the tour prints what it should" {
  var stdout = FakeStdout.new()
  code = with Console = edit stdout, Log = FakeLog.new() { main() }
  expect code == 0
  expect stdout.out.utf8_lossy() == """
    One polynomial in three forms:
      m[3,1] + m[2,1,1]
      e1^2*e2 - 2*e2^2
      1/2*p1^2*p2 - 1/2*p2^2
    In two variables it's just m[3,1]
    A cubic's discriminant is e1^2*e2^2 - 4*e2^3 - 4*e1^3*e3 + 18*e1*e2*e3 - 27*e3^2
    For x^3 - x - 1 it's -23, so two roots are complex
    The roots' 100th powers add up to 1630580875002
    The squared gaps between those roots solve the equation [1, -6, 9, 23]
    The discriminant of x^20 - x - 1 is -106836019655660313589123979
    The variance of 100000 numbers is 1599979999/39999600000
    From their totals [59999/2, 259993/20], it's 1599979999/39999600000 too
    Refused: swapping x and y changes the polynomial: x^2*y has coefficient 1, but x*y^2 has 0

    """
}
