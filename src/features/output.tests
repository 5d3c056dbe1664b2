// The trace, the summary and where they go.
import server/scenarios { CommandResult, start_command, write_file }
import ../main { run_script, run_with_files, with_tool, yard_events, yard_script }

with scenarios

test "a trace shows each event, handler, mask and job among the incidents" {
  script = """
    interrupt wheel urgent 2ns ordinary 3ns
    interrupt disk ordinary 1ns
    interrupt key urgent 1ns
    task rogue urgent on key deadline 50ns
      mask
      compute 50ns
      unmask
    end
    """
  output = run_script(script, "0ns key\n10ns disk\n20ns wheel\n30ns disk", "--trace").stdout
  expect output.cut_text("\n\n").0 == """
    0.000000000s  key arrived
    0.000000000s  key's urgent handler started, after 0ns
    0.000000001s  key's urgent handler ended
    0.000000001s  rogue strayed into the ordinary kernel: mask (line 5)
    0.000000001s  rogue masked
    0.000000010s  disk arrived
    0.000000010s  disk was deferred: 1 waiting
    0.000000020s  wheel arrived
    0.000000020s  wheel's urgent handler started, after 0ns
    0.000000022s  wheel was deferred: 1 waiting
    0.000000030s  disk arrived
    0.000000030s  disk was deferred: 2 waiting
    0.000000053s  rogue unmasked, replaying 1 wheel, 2 disk
    0.000000053s  wheel's ordinary handler started, after 33ns
    0.000000056s  wheel's ordinary handler ended
    0.000000056s  disk's ordinary handler started, after 46ns
    0.000000057s  disk's ordinary handler ended
    0.000000057s  disk's ordinary handler started, after 27ns
    0.000000058s  disk's ordinary handler ended
    0.000000058s  rogue returned to the urgent kernel: end (line 8)
    0.000000058s  rogue finished, after 58ns
    0.000000058s  rogue missed its deadline of 50ns: it took 58ns
    """
}

test "an empty script gets no tables" {
  expect run_with_files("empty empty", [("empty", "")])
    == CommandResult { stdout: "0 missed deadlines, 0 stray calls\n" }
}

test "the command ends with 141 if whatever reads its report goes away" {
  with_tool(() => {
    write_file("yard", yard_script)
    write_file("events", yard_events)
    process = start_command("yard events")
    process.close_output()
    expect process.wait_for_exit(1m) == 141
  })
}
