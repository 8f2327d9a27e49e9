frame 12 bytes

# water_cc is in hundredths of a degree Celsius, and the position in 100,000ths of a degree.
# name        offset  width  sign      c0 c1 c2 … / denominator
sequence      0       10     unsigned  0 1
battery_mv    10      12     unsigned  0 6600 / 4096
water_cc      22      12     unsigned  -1048576000 1310720 -52 1 / 2097152
pressure_pa   34      16     unsigned  160000 1 / 2
latitude_e5   50      21     signed    0 9000000 / 1048576
longitude_e5  71      22     signed    0 18000000 / 2097152
leak          93      1      unsigned  0 1
