test "losses are counted across a wraparound" {
  expect count_losses(65_534, 4, [65_534, 0, 1], :bits16)
    == Counts { sent: 4, received: 3, lost: 1 }
  expect count_losses(0xffff_ffff, 3, [1, 0xffff_ffff]) == Counts { sent: 3, received: 2, lost: 1 }
}

test "a duplicate is received once" {
  expect count_losses(7, 3, [8, 8, 7, 8]) == Counts { sent: 3, received: 2, lost: 1 }
}

test "a number that wasn't sent is ignored" {
  expect count_losses(7, 3, [6, 10, 7 + 256], :bits8) == Counts { sent: 3, received: 0, lost: 3 }
  expect count_losses(7, 0, [7]) == Counts { sent: 0, received: 0, lost: 0 }
}

test "a whole turn of the counter can be counted, and no more" {
  expect count_losses(5, 1 << 32, [4, 5]).lost == (1 << 32) - 2
  expect count_losses(5, 257, [], :bits8) fails :too_many_probes
  expect count_losses(256, 1, [], :bits8) fails :first_out_of_range
}

test "it agrees with looking for each probe in turn" (first: u8, sent: u8, answers: List<u8>) {
  var number = first, received = 0
  for _ in 0..sent {
    if answers.has(number) { received += 1 }
    number = number +% 1
  }

  counts = count_losses(first, sent, answers.map(u32), :bits8)
  expect counts == Counts { sent, received, lost: sent - received }
}
