test "a watermark's part reads back" (value: Size) {
  expect decode_part(encode_part(value)) == value
}

test "a torn or shortened part is never above the one being written" (a: Size, b: Size) {
  (older, newer) = (encode_part(min(a, b)), encode_part(max(a, b)))
  for at in 0..=newer.size {
    for torn in [
      concat([newer[..at], older[at..]]),
      concat([older[..at], newer[at..]]),
      copy newer[..at],
    ] {
      expect [0, a, b].has(decode_part(torn))
    }
  }
}
