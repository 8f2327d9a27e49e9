// The frames and their values were worked out separately, without this package.
test "the demo's report" {
  expect report() == [
    "sequence=41 battery_mv=3708 water_cc=1642 pressure_pa=101325 latitude_e5=3675184 longitude_e5=-12201373 leak=0",
    "sequence=42 battery_mv=3703 water_cc=1628 pressure_pa=101306 latitude_e5=3675210 longitude_e5=-12201433 leak=0",
    "dropped: the frame has 4 bytes, but should have 12",
    "sequence=44 battery_mv=3392 water_cc=1605 pressure_pa=101270 latitude_e5=3675261 longitude_e5=-12201528 leak=1",
    "the buoy is taking on water",
    "another layout was rejected: field depth_mm: calibrating the raw value 2097152 would overflow 64 bits",
  ]
}
