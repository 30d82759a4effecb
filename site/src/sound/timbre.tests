test "once the knock has died, a bar rings at its pitch" {
  (bar, hz) = each((0, 220), (1, 253), (5, 440), (9, 766))
  wave = samples(bar)
  half_second = wave[wave.size - sample_rate / 2..]
  var crossings = 0
  for i in 1..half_second.size {
    if (half_second[i - 1] < 0.0) != (half_second[i] < 0.0) { crossings += 1 }
  }

  expect (crossings - hz).abs() <= 1
}

test "a bar is loud without clipping, and begins and ends in silence" {
  wave = samples(each(0, 9))
  expect wave.all(sample => sample.abs() < 1.0) and wave.any(sample => sample.abs() > 0.5)
  expect wave[0] == 0.0 and wave[wave.size - 1].abs() < 0.0001
}
