test "a watermark reads back" (count: Size) { expect decode(encode(count)) == count }

test "a torn or shortened watermark is never above the one being written" (a: Size, b: Size) {
  (older, newer) = (encode(min(a, b)), encode(max(a, b)))
  for at in 0..=newer.size {
    for torn in [
      concat([newer[..at], older[at..]]),
      concat([older[..at], newer[at..]]),
      copy newer[..at],
    ] {
      expect [0, a, b].has(decode(torn))
    }
  }
}
