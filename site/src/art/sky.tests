test "the earth is brown at any depth and at any hour" (depth: u16) {
  for second in 0..240 by 10 {
    earth = Look(F64(second), 1).landscape(vec2(700, 530 + F32(depth)))
    expect earth.r > 0.02 and earth.r > earth.b * 2
  }
}
