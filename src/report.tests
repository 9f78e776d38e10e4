import random
import ./fixtures { ledger_of }

fn rate_of(work: Int, ticks: Int) -> Text { work_rate(ledger_of(work, ticks - work, 0)) }

test rate_of {
  0, 5                                    => "0.0"
  1, 5000                                 => "0.20"
  1, 100_000                              => "0.010"
  34, 100_000_000                         => "0.00034"
  996, 10_000_000                         => "0.10"
  996, 1_000_000                          => "1.0"
  145, 1_000_000                          => "0.15"
  995, 1_000_000                          => "1.0"
  1, 1000                                 => "1.0"
  4, 9                                    => "444.4"
  7, 7                                    => "1000.0"
  1, Int.max_value()                      => "0.00000000000000011"
  Int.max_value() / 1000, Int.max_value() => "1.0"
}

test "a rate of any size reads back as the real one, to two significant digits" (seed: Int) {
  var rng = random.new(seed)
  for _ in 0..100 {
    ticks = 1 + rng.below(Int.max_value() >> rng.below(63))
    work = 1 + rng.below(max(ticks >> rng.below(63), 1))
    (whole, some(fraction)) = rate_of(work, ticks).cut('.') else panic("a rate has a point")
    digits = "{whole}{fraction}".to_int() else panic("a rate has nothing else but digits")
    expect digits >= 10 and (digits <= 99 or fraction.size == 1)

    // These are in units of the last place, times the ticks. A rate that was rounded up to a power
    // of ten has lost a place, and so has to be ten times as close.
    real = 1000 * i128(work) * 10.pow(fraction.size)
    error = (i128(digits) * ticks - real).abs()
    expect (if real < 10 * i128(ticks) { 20 } else { 2 }) * error <= ticks
  }
}
