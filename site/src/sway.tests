test "a jolt sets the ladder rocking without a jump" {
  var rocking = Sway()
  rocking.jolt(true)
  rocking.advance(100.0)
  angle = rocking.degrees()
  rocking.jolt(false)
  expect angle > 0.5 and rocking.degrees().is_near(angle, 0.001)
}

test "any jolts die away within two seconds" (jolts: List<(Bool, u8)>) {
  var rocking = Sway()
  for (is_forward, ms) in jolts {
    rocking.jolt(is_forward)
    rocking.advance(F64(ms))
    expect rocking.degrees().abs() <= 2.0
  }

  rocking.advance(2000.0)
  expect rocking.is_still()
}
