import server/scenarios { CommandResult, check_concurrent, read_file_bytes, run_command }
import ../kinds { hex }

// Runs a test's commands on a machine whose file `list` starts with these bytes.
fn with_list(stored: [u8], scene: fn()) {
  files: [(Str, [u8])] = [("list", stored)]
  scenarios.run(main, autostart: false, files: files, scene)
}

test "two runs at once act as if one ran after the other" with scenarios {
  with_list(hex("e8 07 05"), () => check_concurrent("list 1010", "list 1020"))
}

test "a cut end is mended" with scenarios {
  with_list(hex("e8 07 05 85"), () => {
    expect run_command("list 1010") == CommandResult {}
    expect read_file_bytes("list") == hex("e8 07 05 05")
  })
}

// Each takes one to three bytes, and two runs often fall or tie.
type Number = u64 where it <= 100_000
type Batch = List<Number> where 1 <= it.size <= 3

fn command_for(batch: Batch) -> Text { "list {batch.sorted().map(n => "{n}").join(" ")}" }

test "any two runs take turns, whatever the file holds and wherever it was cut" (
  stored: Batch,
  lost_bytes: u8,
  first: Batch,
  second: Batch,
) with scenarios {
  bytes = encoding.encode(stored.sorted().map(n => u64(n)))
  with_list(bytes[..bytes.size - Int(lost_bytes) % (bytes.size + 1)], () => {
    check_concurrent(command_for(first), command_for(second))
  })
}
