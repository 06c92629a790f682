import system { FakeLog, FakeStdout }

test "the demo prints its report" {
  var stdout = FakeStdout.new()
  code = with Console = edit stdout, Log = FakeLog.new() { main() }
  expect code == 0
  expect stdout.out.utf8_lossy() == """
    g   = (9.813 ± 0.030) m/s²
    G   = 6.67430(15) × 10⁻¹¹ m³/(kg s²)
    m   = (125.1 +0.4/-1.0) GeV
    HTML: (125.1<sup>+0.4</sup><sub>−1.0</sub>)&nbsp;GeV

    Part  Resistance (kΩ)
    R1     0.3298 ± 0.0033
    R2     4.71   ± 0.10
    R3    68.3    +1.4/-3.1

    """
}
