// These tests run the real main on a simulated machine.
import server/scenarios { CommandResult, run_command }

const three_devices = """
  slot 20ms
  budget 60
  baud 115200
  device strain address=1 period=40ms reply=24 deadline=100ms
  device oven   address=2 period=1s   reply=4  deadline=100ms
  device flow   address=3 period=80ms reply=30 deadline=1s
  """

fn with_table(text: Str, scene: fn()) {
  scenarios.run(main, autostart: false, files: [("rig", text)], scene)
}

test "a dry run prints each slot and its load" with scenarios {
  expected = """
    device  bytes  period  deadline  polled every
    strain     34    40ms     100ms          40ms
    oven       14      1s     100ms          80ms
    flow       40    80ms        1s          80ms

    slot  bytes  load  devices
       0     40   67%  flow
       1     34   57%  strain
       2     14   24%  oven
       3     34   57%  strain

    The plan repeats every 4 slots of 20ms. The fullest has 40 of 60 bytes.
    Each device has 16ms to answer.

    """
  with_table(three_devices, () => {
    expect run_command("rig --dry-run") == CommandResult { stdout: expected }
  })
}

fn expect_dry_run(text: Str, stdout: Str) {
  with_table(text, () => {
    expect run_command("rig --dry-run") == CommandResult { stdout }
    expect run_command("rig --dry-run --probe --bus ttyNone --for 1s") == CommandResult { stdout }
    expect run_command("rig --dry-run --retry") == CommandResult { stdout }
    expect run_command("--retry rig --probe --dry-run") == CommandResult { stdout }
  })
}

test "a slot's polls have the same time to answer, whatever their sizes" with scenarios {
  text = """
    slot 100ms
    budget 1000
    baud 115200
    device temp address=1 period=100ms reply=2 deadline=300ms
    device scope address=2 period=100ms reply=500 deadline=300ms
    """
  expected = """
    device  bytes  period  deadline  polled every
    temp       12   100ms     300ms         100ms
    scope     510   100ms     300ms         100ms

    slot  bytes  load  devices
       0    522   53%  temp scope

    The plan repeats every 1 slot of 100ms. The fullest has 522 of 1000 bytes.
    Each device has 27ms to answer.

    """
  expect_dry_run(text, expected)
}

test "exactly 1 ms to answer is enough" with scenarios {
  expected = """
    device  bytes  period  deadline  polled every
    left       40    10ms      20ms          10ms
    right      40    10ms      20ms          10ms

    slot  bytes  load  devices
       0     80   89%  left right

    The plan repeats every 1 slot of 10ms. The fullest has 80 of 90 bytes.
    Each device has 1ms to answer.

    """
  expect_dry_run(crowded(10ms, 90, 100_000, [("left", 30), ("right", 30)]), expected)
}

test "empty slots have no time to answer, and the others' is rounded down" with scenarios {
  text = """
    slot 20ms
    budget 100
    baud 100000
    device oven address=7 period=60ms reply=4 deadline=200ms
    """
  expected = """
    device  bytes  period  deadline  polled every
    oven       14    60ms     200ms          60ms

    slot  bytes  load  devices
       0     14   14%  oven
       1      0    0%
       2      0    0%

    The plan repeats every 3 slots of 20ms. The fullest has 14 of 100 bytes.
    Each device has 18ms to answer.

    """
  expect_dry_run(text, expected)
}

test "a table may have a byte-order mark, CR LF, tabs and comments, in any order" with scenarios {
  text = "\u{feff}# Rig 2\r\n\r\n"
    + "device oven\tdeadline=100ms reply=4 period=1s address=255  # the big one\r\n"
    + "baud 115200\r\nbudget 60\r\nslot 20ms\r\n"
  expected = """
    device  bytes  period  deadline  polled every
    oven       14      1s     100ms          80ms

    slot  bytes  load  devices
       0     14   24%  oven
       1      0    0%
       2      0    0%
       3      0    0%

    The plan repeats every 4 slots of 20ms. The fullest has 14 of 60 bytes.
    Each device has 18ms to answer.

    """
  expect_dry_run(text, expected)
}

test "two devices that each fill a slot take turns, though one asked for less" with scenarios {
  text = """
    slot 50ms
    budget 20
    baud 100000
    device a address=1 period=100ms reply=10 deadline=1s
    device b address=2 period=150ms reply=10 deadline=1s
    """
  expected = """
    device  bytes  period  deadline  polled every
    a          20   100ms        1s         100ms
    b          20   150ms        1s         100ms

    slot  bytes  load  devices
       0     20  100%  a
       1     20  100%  b

    The plan repeats every 2 slots of 50ms. The fullest has 20 of 20 bytes.
    Each device has 48ms to answer.

    """
  expect_dry_run(text, expected)
}

test "the least time to answer needn't be the fullest slot's" with scenarios {
  text = """
    slot 4s
    budget 100
    baud 1000
    device a address=1 period=8s reply=90 deadline=1h
    device b address=2 period=8s reply=40 deadline=1h
    device c address=3 period=8s reply=10 deadline=1h
    """
  with_table(text, () => {
    expect run_command("rig --dry-run").stdout.ends_with("\nEach device has 1.65s to answer.\n")
  })
}

test "a device is polled early if the table fits no other way" with scenarios {
  text = """
    slot 50ms
    budget 116
    baud 115200
    device a address=1 period=100ms reply=22 deadline=600ms
    device b address=2 period=100ms reply=11 deadline=600ms
    device c address=3 period=250ms reply=54 deadline=600ms
    device d address=4 period=150ms reply=56 deadline=600ms
    device e address=5 period=150ms reply=52 deadline=600ms
    """
  with_table(text, () => {
    printed = run_command("rig --dry-run").stdout
    expect printed.contains("\nc          64   250ms     600ms         150ms\n")
    expect printed.contains("The fullest has 98 of 116 bytes.")
  })
}

test "a table that doesn't fit is refused, with the slot that overflows" with scenarios {
  stderr = "buspoll: slot 0 overflows: it needs 74 bytes for strain, flow, and the budget is 60\n"
  with_table(three_devices.replace("40ms", "20ms"), () => {
    expect run_command("rig --dry-run") == CommandResult { exit_code: 1, stderr }
  })
}

// Returns a table whose devices are all polled in every slot, from their names and reply sizes.
fn crowded(slot: Duration, budget: Int, baud: Int, devices: [(Str, Int)]) -> Text {
  var text = "slot {slot}\nbudget {budget}\nbaud {baud}\n"
  for i, (name, size) in devices {
    text.add("device {name} address={i} period={slot} reply={size} deadline={slot * 2}\n")
  }

  text
}

fn expect_refusal(text: Str, reason: Str) {
  stderr = "buspoll: slot 0 overflows: {reason}\n"
  with_table(text, () => {
    for command in ["rig --dry-run", "rig --bus tty --log out", "rig --probe --bus tty"] {
      expect run_command(command) == CommandResult { exit_code: 1, stderr }
      expect run_command("{command} --retry") == CommandResult { exit_code: 1, stderr }
    }

    expect scenarios.read_file("out") is none
  })
}

test "a table whose bytes leave no time to answer is refused" with scenarios {
  expect_refusal(
    crowded(50ms, 575, 115_200, [("a", 105), ("b", 105), ("c", 105), ("d", 105), ("e", 105)]),
    "it leaves less than 1ms each for a, b, c, d, e to answer",
  )
}

test "a slot that's a byte short of time is refused, and one over the budget is told so"
    with scenarios {
  expect_refusal(
    crowded(10ms, 90, 100_000, [("left", 30), ("right", 31)]),
    "it leaves less than 1ms each for left, right to answer",
  )
  expect_refusal(
    crowded(10ms, 90, 100_000, [("left", 30), ("right", 41)]),
    "it needs 91 bytes for left, right, and the budget is 90",
  )
}

test "a slot with too many polls is refused, however few its bytes" with scenarios {
  names = List.filled_by(10, i => "tc{i}")
  expect_refusal(
    crowded(10ms, 500, 1_000_000, names.map(name => (name[..], 1))),
    "it leaves less than 1ms each for {names.join(", ")} to answer",
  )
}

// Its one slot has no time to spare.
const exact_fit = """
  slot 20ms
  budget 100
  baud 100000
  answer 5ms
  device a address=1 period=20ms reply=10 deadline=40ms
  device b address=2 period=20ms reply=20 deadline=40ms answer=2ms
  device c address=3 period=20ms reply=10 deadline=40ms answer=6ms
  """

test "a slot that's too short for its answer times is told what it needs, rounded up"
    with scenarios {
  longer = exact_fit.replace("reply=20", "reply=21")
  expect_refusal(longer, "it needs 21ms for a, b, c, and a slot is 20ms")
  expect_refusal(
    longer.replace("budget 100", "budget 70"),
    "it needs 71 bytes for a, b, c, and the budget is 70",
  )
}

test "the longest answer times on the fastest line are refused like any others" with scenarios {
  expect_refusal(
    crowded(1h, 100, 1_000_000_000, [("a", 1), ("b", 1), ("c", 1)]) + "answer 1h",
    "it needs 10800.001s for a, b, c, and a slot is 3600s",
  )
}

const slow_oven = """
  slot 50ms
  budget 200
  baud 100000
  device strain address=1 period=50ms reply=10 deadline=100ms
  device oven address=2 period=100ms reply=10 deadline=500ms answer=30ms
  """

test "a device is given its answer time and its share of its tightest slot" with scenarios {
  expected = """
    device  bytes  period  deadline  polled every  answer  given
    strain     20    50ms     100ms          50ms     1ms    8ms
    oven       20   100ms     500ms         100ms    30ms   37ms

    slot  bytes  load  devices
       0     40   20%  strain oven
       1     20   10%  strain

    The plan repeats every 2 slots of 50ms. The fullest has 40 of 200 bytes.

    """
  expect_dry_run(slow_oven, expected)
}

test "a slot with no time to spare gives each device its answer time" with scenarios {
  expected = """
    device  bytes  period  deadline  polled every  answer  given
    a          20    20ms      40ms          20ms     5ms    5ms
    b          30    20ms      40ms          20ms     2ms    2ms
    c          20    20ms      40ms          20ms     6ms    6ms

    slot  bytes  load  devices
       0     70   70%  a b c

    The plan repeats every 1 slot of 20ms. The fullest has 70 of 100 bytes.

    """
  expect_dry_run(exact_fit, expected)
}

test "a bad answer time is reported with its line" with scenarios {
  stderr = "buspoll: rig:5: answer must be whole milliseconds, from 1ms to 1h\n"
  with_table(slow_oven.replace("30ms", "2500us"), () => {
    expect run_command("rig --dry-run") == CommandResult { exit_code: 1, stderr }
  })
}

test "slow devices that can't share a slot get one each" with scenarios {
  text = """
    slot 50ms
    budget 400
    baud 100000
    device scope address=1 period=100ms reply=140 deadline=300ms
    device t1 address=2 period=100ms reply=2 deadline=300ms answer=30ms
    device t2 address=3 period=100ms reply=2 deadline=300ms answer=30ms
    """
  with_table(text, () => {
    expect run_command("rig --dry-run").stdout
      .contains("   0    162   41%  scope t1\n   1     12    3%  t2\n")
  })
}

test "a mistake in the table is reported with its line" with scenarios {
  with_table(three_devices.replace("oven", "flow"), () => {
    expect run_command("rig --dry-run")
      == CommandResult { exit_code: 1, stderr: "buspoll: rig:6: flow is listed twice\n" }
    expect run_command("x --dry-run")
      == CommandResult { exit_code: 2, stderr: "buspoll: \"x\": no such file or folder\n" }
  })
}

const one_oven = """
  slot 50ms
  budget 100
  baud 115200
  device oven address=1 period=100ms reply=4 deadline=500ms
  """

fn expect_mistake(text: Str, options: Str, message: Str) {
  with_table(text, () => {
    expect run_command("rig {options}")
      == CommandResult { exit_code: 1, stderr: "buspoll: {message}\n" }
  })
}

test "two devices can't share an address" with scenarios {
  text = "{one_oven}\ndevice fan address=1 period=1s reply=2 deadline=2s"
  expect_mistake(text, "--dry-run", "rig:5: address 1 already belongs to oven")
}

test "a budget can't take a whole slot" with scenarios {
  expect_mistake(
    "slot 20ms\nbudget 20\nbaud 10000\ndevice oven address=1 period=100ms reply=4 deadline=500ms",
    "--dry-run",
    "rig:2: 20 bytes take 20ms at 10000 baud, which must be less than a slot (20ms)",
  )
}

test "a deadline under two slots is reported before an option that's wrong" with scenarios {
  expect_mistake(
    one_oven.replace("500ms", "99ms"),
    "--bus ttyNone --probe --for 1s",
    "rig:4: the period must be at least one slot (50ms), and the deadline two",
  )
}

// The scripts in test/ do the polling, since the simulated machine has no serial port.
test "a run that can't begin leaves no log" with scenarios {
  with_table(three_devices, () => {
    expect run_command("rig --log out").stderr
      == "buspoll: give both --bus and --log, or --dry-run\n"
    expect run_command("rig --bus tty --log ./rig")
      == CommandResult { exit_code: 2, stderr: "buspoll: the log can't be rig\n" }
    expect run_command("rig --bus tty --log out --dry-run").exit_code == 0
    expect scenarios.read_file("out") is none
  })
}

test "a dry run needs no bus, and creates none" with scenarios {
  text = """
    slot 50ms
    budget 100
    baud 115200
    device oven address=3 period=100ms reply=4 deadline=500ms
    """
  stdout = """
    device  bytes  period  deadline  polled every
    oven       14   100ms     500ms         100ms

    slot  bytes  load  devices
       0     14   14%  oven
       1      0    0%

    The plan repeats every 2 slots of 50ms. The fullest has 14 of 100 bytes.
    Each device has 48ms to answer.

    """
  with_table(text, () => {
    expect run_command("rig --dry-run --bus ttyNone --log out") == CommandResult { stdout }
    expect scenarios.read_file("ttyNone") is none and scenarios.read_file("out") is none
  })
}

test "a probe names the option that's wrong" with scenarios {
  (options, message) = each(
    ("--bus ttyNone --log out", "a probe can't have --log"),
    ("--bus ttyNone --for 1s", "a probe can't have --for"),
    ("--bus ttyNone --retry", "a probe can't have --retry"),
    ("", "a probe needs --bus"),
  )
  with_table(slow_oven, () => {
    expect run_command("rig --probe {options}")
      == CommandResult { exit_code: 2, stderr: "buspoll: {message}\n" }
    expect scenarios.read_file("out") is none
  })
}

test "a run with --retry is refused as any other is, and --help lists it" with scenarios {
  with_table(slow_oven, () => {
    expect run_command("rig --bus ttyNone --retry") == CommandResult {
      exit_code: 2,
      stderr: "buspoll: give both --bus and --log, or --dry-run\n",
    }

    expect run_command("--help").stdout.contains("\n  --retry ")
  })

  with_table(slow_oven.replace("30ms", "0ms"), () => {
    stderr = "buspoll: rig:5: answer must be whole milliseconds, from 1ms to 1h\n"
    expect run_command("rig --bus ttyNone --log out --retry")
      == CommandResult { exit_code: 1, stderr }
  })
}

const three_slow_of_seven = """
  slot 50ms
  budget 48
  baud 115200
  device a address=1 period=150ms reply=16 deadline=1s
  device b address=2 period=300ms reply=32 deadline=1s
  device c address=3 period=200ms reply=8 deadline=1s
  device d address=4 period=200ms reply=12 deadline=1s
  device e address=5 period=10s reply=16 deadline=2h
  device f address=6 period=10m reply=32 deadline=2h
  device g address=7 period=1h reply=16 deadline=2h
  """

// A run that gets this far has a plan, and has found nothing wrong with its log.
const no_bus = CommandResult {
  exit_code: 2,
  stderr: "buspoll: can't use the bus ttyNone: no such file or folder\n",
}

fn run_with_log(log: Str) -> CommandResult { run_command("rig --bus ttyNone --log {log} --for 1s") }

test "seven devices, three of them slow, are accepted at every budget that they fit"
    with scenarios {
  with_table(three_slow_of_seven.replace("budget 48", "budget {each(42..=60)}"), () => {
    expect run_with_log("samples.log") == no_bus
  })
}

test "they're refused at a budget that's too small for a poll" with scenarios {
  with_table(three_slow_of_seven.replace("budget 48", "budget 41"), () => {
    refusal = run_command("rig --dry-run")
    expect refusal.exit_code == 1 and refusal.stdout == ""
    expect refusal.stderr.ends_with("and the budget is 41\n")
  })
}

test "slow devices that need a slot to themselves get one between the fast ones" with scenarios {
  text = """
    slot 50ms
    budget 42
    baud 115200
    device a address=1 period=150ms reply=2 deadline=2h
    device b address=2 period=150ms reply=12 deadline=2h
    device c address=3 period=1m reply=4 deadline=2h
    device d address=4 period=150ms reply=2 deadline=2h
    device e address=5 period=500ms reply=12 deadline=2h
    device f address=6 period=10m reply=32 deadline=2h
    device g address=7 period=10s reply=32 deadline=2h
    """
  with_table(text, () => { expect run_with_log("samples.log") == no_bus })
}

fn refused_log(message: Str) -> CommandResult {
  CommandResult { exit_code: 2, stderr: "buspoll: the log {message}\n" }
}

test "a file that isn't a sample log is refused as the log, and left alone" with scenarios {
  (name, text) = each(
    ("other.table", slow_oven),
    ("wide.csv", "time,device,data,event,note\n"),
    ("samples.log", "\u{feff}time,device,data,event\n"),
  )
  with_table(slow_oven, () => {
    scenarios.write_file(name, text)
    expect run_with_log(name) == refused_log("{name} isn't a sample log")
    expect run_with_log("./{name}") == refused_log("./{name} isn't a sample log")
    expect run_command("rig --dry-run --log {name}").exit_code == 0
    expect scenarios.read_file(name) == text
  })
}

test "a log may have CR LF, and a last row that was cut short" with scenarios {
  with_table(slow_oven, () => {
    scenarios.write_file("log", "time,device,data,event\r\n2027-01-07T08:43:37.311Z,oven,0001")
    expect run_with_log("log") == no_bus
  })
}

type LogPiece = header | start_of_header(u8) | lf | cr | byte_order_mark | other(List<u8>)
type LogPieces = List<LogPiece> where it.size <= 4

test "a run goes on just if its log is empty or has the header as its first line" (
  pieces: LogPieces,
) with scenarios {
  header = "time,device,data,event"
  var bytes = copy each("", header).bytes
  for piece in pieces {
    match piece {
      :header => bytes.extend(header)
      :start_of_header(size) => bytes.extend(header.first_bytes(size % 22))
      :lf => bytes.extend("\n")
      :cr => bytes.extend("\r")
      :byte_order_mark => bytes.extend("\u{feff}")
      :other(more) => bytes.extend(more)
    }
  }

  is_a_log = bytes.is_empty()
    or bytes == header.bytes
    or ["\n", "\r\n"].any(ending => bytes.starts_with(header + ending))
  with_table(slow_oven, () => {
    scenarios.write_file("log", bytes)
    expect run_with_log("log")
      == if is_a_log { no_bus } else { refused_log("log isn't a sample log") }
    expect scenarios.read_file_bytes("log") == bytes
  })
}

test "a folder is refused as the log, and /dev/null isn't" with scenarios {
  with_table(slow_oven, () => {
    scenarios.write_file("logs/old.log", "time,device,data,event\n")
    expect run_with_log("logs") == refused_log("logs isn't a plain file")
    expect run_command("rig --dry-run --log logs").exit_code == 0
    expect run_with_log("/dev/null") == no_bus
  })
}

test "a log that's the table or the bus is told so, whatever else is wrong with it" with scenarios {
  with_table(slow_oven, () => {
    scenarios.write_file("logs/old.log", "")
    expect run_with_log("rig") == refused_log("can't be rig")
    expect run_command("rig --bus logs --log logs") == refused_log("can't be logs")
  })
}
