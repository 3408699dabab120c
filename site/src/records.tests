import ./helpers/moves { band_at }

test "each band has a sound that's loud, in range and silent at both ends" {
  record = each(Record.all)
  pressed = record.press()
  for band in Band.all {
    samples = pressed.samples[band.start()..band.start() + band.size()]
    expect samples.all(sample => -1.0 <= sample <= 1.0)
    expect samples.count(sample => sample.abs() > 0.2) > samples.size / 10
    expect samples[0] == 0.0 and samples[samples.size - 1] == 0.0
  }
}

test "every pressing of a record is the same, and no two records are" {
  expect Record.mallard.press() == Record.mallard.press()
  expect Record.mallard.press() != Record.duckling.press()
}

test band_at {
  0      => :quack
  14_399 => :quack
  14_400 => :vowel
  43_200 => :splash
  -1     => :chatter
  86_400 => :quack
}
