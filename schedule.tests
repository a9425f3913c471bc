test Schedule.problem {
  Schedule {}                                 => none
  Schedule { length: 0s }                     => :length
  Schedule { length: longest_interval + 1us } => :length
  Schedule { probe_every: 0s }                => :probe_every
  Schedule { probe_every: 1m }                => none
  Schedule { probe_every: 61s }               => :probe_every
  Schedule { timeout: 0s }                    => :timeout
  Schedule { tolerance: -1ms }                => :tolerance
  Schedule { redial_after: 0s }               => :redial_after
  Schedule { counter: :bits8, timeout: 127s } => none
  Schedule { counter: :bits8, timeout: 128s } => :counter_too_narrow
}

test "a counter needs one number more than are sent in two timeouts" {
  (probe_every, timeout, is_valid) = each(
    (100ms, 12_750ms, true),
    (100ms, 12_750ms + 1us, false),
    (100ms, 12_751ms, false),
    (100ms, 12_799ms, false),
    (10ms, 1275ms, true),
    (10ms, 1279ms, false),
  )

  problem = Schedule { probe_every, timeout, counter: :bits8 }.problem()
  expect if is_valid { problem is none } else { problem == :counter_too_narrow }
}

expect "{InvalidSchedule.timeout}" == "timeout must be above zero"
