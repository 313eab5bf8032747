const learned = Rates { warming: 4.0, cooling: 0.1, cooling_samples: 20 }

// Watches a room fall from 19 degrees for ten minutes, and returns whether that's called a draught.
fn is_draught(fall: F64, outside: F64, rates: Rates = learned, soaking: F64 = 0.0) -> Bool {
  var watch = DraughtWatch.new()
  for minute in 0..=10 {
    watch.observe(1m * minute, 19.0 - fall * F64(minute) / 10.0, outside, rates, soaking)
  }

  watch.pauses_heating(10m)
}

test "the same fall is a draught on a mild morning, and just the weather on a bitter one" {
  expect is_draught(1.0, outside: 10.0)
  expect not is_draught(1.0, outside: -10.0)
  expect is_draught(2.0, outside: -10.0)
}

test "a leaky room may fall faster without a draught, and one that isn't known yet isn't judged" {
  expect not is_draught(1.0, 10.0, Rates { ..learned, cooling: 0.4 })
  expect not is_draught(3.0, 10.0, Rates { ..learned, cooling_samples: 3 })
}

test "a sensor's jitter isn't a draught, even when it's warmer outside" {
  expect not is_draught(0.4, outside: each(19.0, 35.0))
}

test "the most that two readings from a cheap thermometer can differ isn't a draught" {
  expect not is_draught(0.5001, outside: each(19.0, 35.0))
  expect is_draught(0.7, outside: 19.0)
}

test "heavy walls excuse a faster fall, but only while they're soaking up heat" {
  stone = Rates { ..learned, cooling: 0.01, soak: 3.0, soak_samples: 20 }
  expect not is_draught(1.3, 5.0, stone, soaking: 1.0)
  expect is_draught(1.5, 5.0, stone, soaking: 1.0)
  expect is_draught(0.7, 5.0, stone, soaking: 0.0)
}

test "walls that haven't been measured excuse a fall as heavy ones would" {
  expect not is_draught(1.5, 10.0, learned, soaking: 1.0)
  expect is_draught(1.0, 10.0, Rates { ..learned, soak_samples: 20 }, soaking: 1.0)
}

test "after a draught, heating soon resumes, and learning much later" {
  var watch = DraughtWatch.new()
  watch.observe(0s, 19.0, 5.0, learned, soaking: 0.0)
  watch.observe(5m, 17.0, 5.0, learned, soaking: 0.0)
  expect watch.pauses_heating(24m) and not watch.pauses_heating(25m)
  expect watch.pauses_learning(12h) and not watch.pauses_learning(12h + 5m)
}

test "the fall from a door that was reported isn't taken for a draught" {
  var watch = DraughtWatch.new()
  watch.observe(0s, 19.0, 5.0, learned, soaking: 0.0)
  watch.excuse(1m)
  for (time, temperature) in [(5m, 17.0), (10m, 15.0), (16m, 14.5), (21m, 14.5)] {
    watch.observe(time, temperature, 5.0, learned, soaking: 0.0)
  }

  expect not watch.pauses_learning(21m)
}
