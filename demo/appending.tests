import tasks
import server/scenarios { CommandResult, check_concurrent, read_file_bytes, run_command }
import ../tests/samples { hex }

// Runs a test's commands on a machine whose file `list` starts with these bytes.
fn with_list(stored: [u8], scene: fn()) {
  files: [(Str, [u8])] = [("list", stored)]
  scenarios.run(main, autostart: false, files: files, scene)
}

fn stored_numbers() -> List<u64> {
  encoding.decode(read_file_bytes("list") else panic("the file is never removed"))
}

test "two runs at once act as if one ran after the other" with scenarios {
  with_list(hex("e8 07 05"), () => check_concurrent("list 1010", "list 1020"))
}

test "whichever run comes first, only the numbers that were given are stored" with scenarios {
  with_list(hex("e8 07 05"), () => {
    results = simulate(only: [], () => tasks.map([1010, 1020], n => run_command("list {n}")))
    expect results[1] == CommandResult {}
    if results[0].exit_code == 0 {
      expect stored_numbers() == [1000, 1005, 1010, 1020]
    } else {
      expect results[0].stderr == "error: number 3 is less than the one before it\n"
      expect stored_numbers() == [1000, 1005, 1020]
    }
  })
}

test "a missing file is an empty list" with scenarios {
  with_list([], () => {
    expect run_command("new 1000 1005") == CommandResult {}
    expect read_file_bytes("new") == hex("e8 07 05")
  })
}

test "a fall or a bad number leaves the file as it was" with scenarios {
  (stored, command, complaint) = each(
    ("e8 07 05 85", "list 1010 1009", "number 3 is less than the one before it"),
    ("e8 07 85 00 05", "list 1010", "number 1, at byte 2, takes more bytes than it needs"),
  )

  with_list(hex(stored), () => {
    expect run_command(command) == CommandResult { exit_code: 1, stderr: "error: {complaint}\n" }
    expect read_file_bytes("list") == hex(stored)
  })
}

test "whatever stops a run, a retry stores only numbers that were given" with scenarios {
  with_list(hex(each("e8 07 05", "e8 07 05 85")), () => {
    // A torn write can leave zeros, which read as numbers. Only a checksum could tell.
    first = simulate(except: [:torn_power_loss], () => run_command("list 70000"))
    if first.exit_code != 0 { expect run_command("list 70000") == CommandResult {} }

    // A run can be stopped once its number is stored, and then the retry stores that again.
    numbers = stored_numbers()
    expect numbers == [1000, 1005, 70_000]
      or (first.exit_code != 0 and numbers == [1000, 1005, 70_000, 70_000])
  })
}

test "a cut end is mended" with scenarios {
  with_list(hex("e8 07 05 85"), () => {
    expect run_command("list 1010") == CommandResult {}
    expect read_file_bytes("list") == hex("e8 07 05 05")
  })
}

test "a run with no numbers only mends the end, and the next can repeat a number" with scenarios {
  with_list(hex("e8 07 05 85"), () => {
    expect run_command("list") == CommandResult {}
    expect read_file_bytes("list") == hex("e8 07 05")
    expect run_command("list 1005 1005") == CommandResult {}
    expect read_file_bytes("list") == hex("e8 07 05 00 00")
  })
}

// Each takes one to three bytes, and two runs often fall or tie.
type Number = u64 where it <= 100_000
type Batch = List<Number> where 1 <= it.size <= 3

fn command_for(batch: Batch) -> Text { "list {batch.sorted().map(n => "{n}").join(" ")}" }

test "any two runs take turns, whatever the file holds and wherever it was cut" (
  stored: Batch,
  lost_bytes: u8,
  first: Batch,
  second: Batch,
) with scenarios {
  bytes = encoding.encode(stored.sorted().map(n => u64(n)))
  with_list(bytes[..bytes.size - Int(lost_bytes) % (bytes.size + 1)], () => {
    check_concurrent(command_for(first), command_for(second))
  })
}
