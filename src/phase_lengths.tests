// How long the phases of a whole run are.
import server/scenarios { run_command, write_file }
import ./harness { lose_output, with_tool }

test "a job of 10,000 transactions has short phases, unless it has --phase or no sampling"
    with scenarios {
  (options, phases) = each(
    ("", [1126, 999] + List.filled(13, 563) + [556]),
    ("--phase 10000", [10_000]),
    ("--sample 0", [10_000]),
  )

  with_tool([], () => {
    write_file("ten", "job ten\n" + "a: add x 1\n".repeat(9001) + "b: add y 1\n".repeat(999))
    expect run_command("run db ten {options}").stdout
      == phases.map(count => "joined phase: {count} committed\n").join("")
        + "job ten is complete: 10000 committed now, 0 earlier\n"
  })
}

test "a job of 9,999 transactions has one phase" with scenarios {
  with_tool([], () => {
    write_file("under", "job under\n" + "a: add x 1\n".repeat(9999))
    expect run_command("run db under").stdout
      == "joined phase: 9999 committed\njob under is complete: 9999 committed now, 0 earlier\n"
  })
}

type Crowd = Int where 1 <= it <= 300
type Lead = Int where 0 <= it <= 9000
type Done = Int where 0 <= it <= 40

// The first worker has `lead` more transactions left than its share, and each has `done` behind it.
test "however a job is shared out, what's left takes sixteen phases or so if it's 10,000 or more" (
  crowd: Crowd,
  lead: Lead,
  done: Done,
) with scenarios {
  set_time_limit(120s)
  total = each(9999, 10_000)
  var left = List.filled(crowd, (total - lead) / crowd)
  left[0] += total - left.sum()
  length = if total < 10_000 { 10_000 } else { (left[0] + 15) / 16 }
  var script = "job j\n", expected = List<Text>()
  for worker, count in left {
    script.add("w{worker}: add k{worker} 1\n".repeat(done + count))
  }

  for start in 0..left[0] by length {
    expected.push("joined phase: {left.sum(count => (count - start).clamp(0, length))} committed")
  }

  with_tool([], () => {
    write_file("script", script)
    if done > 0 { lose_output("run db script --phase {done}") }
    printed = run_command("run db script").stdout
    expect printed.lines().filter(line => line.ends_with(" committed")).join("\n")
      == expected.join("\n")
  })
}
