// Stores that earlier builds wrote.
import codec
import server/scenarios { run_command, write_file }
import ./harness { output_of, with_tool }
import ./probes { log_files }
import ./samples { example }

// Makes the store `db` from a log and an unused spare file.
fn install_log(hex: Str) {
  write_file(log_files[0], codec.from_hex(hex.replace("\n", "")) else panic("it's hex"))
  write_file(log_files[1], "\n{"-".repeat(62)}\n")
}

// This is the example's first split phase, with --phase 1, from before reports were logged.
const log_before_reports = """
  0a323138343231333439362031200a0a3230333138303032323320313520c15645fb4a0a0a3239333236313233313620
  333620c1f8c583df30b6927af462624a65752e6d617463686573c1e6e701624a65752e6d617463686573c1e6e7016262
  4765752e7065616b82766b1aad185f81fea460624765752e736c6f7782766b1aade081fea4a20209bf6ae1185f476d61
  7463682d321857476d617463682d316162466d6f6e64617983b66d2d96f9ac6643616e6e0143626f6201436361740004
  5820a8cc9fb2d010d998944cc330a99aa5ab65b53d5bc2bed9d0c60750153ebca5110a0a32303735303533343332203d
  3232370a
  """

test "a job in a store from before reports were logged can be resumed" with scenarios {
  with_tool([("example", example + "\n")], () => {
    install_log(log_before_reports)
    ran = run_command("run db example").stdout
    expect ran.starts_with("joined phase: 2 committed\n")
    expect ran.ends_with("job monday is complete: 2 committed now, 2 earlier\n")
    expect run_command("show db eu.matches").stdout == "eu.matches = 3\n"
  })
}

const old_script = "job old\nann: add eu 3; worst eu 95 m2; add hot 1; get eu\nann: get hot\n"

// This is from before there were tallies. That script's first phase split `hot`, and its report was
// lost.
const log_before_tallies = """
  0a323138343231333439362031200a0a3230333138303032323320313520c15645fb4a0a0a3833303135303834382033
  3620c1f8c583df30b6927af4616243686f74c1e6e701616242657582766b1aad0381fea4a10209bf6ae1185f426d3261
  62436f6c6484502db66d2d96f9ac589273706c69742070686173653a203120636f6d6d6974746564fb4a202073706c69
  7420686f7420666f7220616464202861736b656420666f72292c2072656a6f696e656420312075706461746520696e20
  31207069656365fb4a2020616e6e2c206c696e6520323a206575203d2033205b3935206d325dfb4a2020616e6e2c206c
  696e6520333a20776169747320666f7220686f74fb4a6243616e6e01025820a84d6abdda17fb4a486d2316fd2ba8691d
  3daa39b6ac7988043332e99e574a255b0a0a343132313633383731203d3330350a
  """

test "a store from before tallies takes them, and keeps its records and its unprinted report"
    with scenarios {
  with_tool([("old", old_script)], () => {
    install_log(log_before_tallies)
    write_file("new", "job new\nann: tally eu 7")
    _ = output_of("run db new {each("", "--checkpoint 0")}")
    expect output_of("show db")
      == "eu = 3 [95 m2] \{count 1, p50 7, p95 7, p99 7, max 7}\nhot = 1\n"
    expect output_of("run db old") == """
      split phase: 1 committed earlier
        split hot for add (asked for), rejoined 1 update in 1 piece
        ann, line 2: eu = 3 [95 m2]
        ann, line 3: waits for hot
      joined phase: 1 committed
        ann, line 3: hot = 1
      job old is complete: 1 committed now, 1 earlier

      """
  })
}
