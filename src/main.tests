// These tests run the real main on a simulated machine, with examples/vessel.json. Those that need
// other crews are in test/, by subject.
import tasks
import server/scenarios { CommandResult, run_command, start_command }

const example: [u8] = embed "../examples/vessel.json"

pub fn with_tool(scene: fn()) {
  scenarios.run(main, autostart: false, files: [("vessel.json", example.utf8_lossy())], scene)
}

// Runs a command on the example with one change.
fn run_changed(command: Str, before: Str, after: Str) -> CommandResult {
  run_command("{command} -", input: example.replace(before, after))
}

pub fn refused(message: Str) -> CommandResult {
  CommandResult { exit_code: 1, stderr: "days-owed: {message}\n" }
}

test "calendar lists every date" with scenarios {
  expected = """
    Name  From        Through     Kind         Days  Earned  Taken  Paid  Owed
    Ana   2026-11-02  2026-11-15  aboard         14      14      0     0    14
    Ana   2026-11-16  2026-11-16  held aboard     1       1      0     0    15
    Ana   2026-11-17  2026-11-29  leave          13       0     13     0     2
    Ana   2026-11-30  2026-12-13  aboard         14      14      0     0    16
    Ana   2026-12-14  2026-12-25  leave          12       0     12     0     4
    Ana   2026-12-26  2026-12-27  recalled        2       2      0     0     6
    Ana   2026-12-28  2027-01-06  aboard         10      10      0   0.5  15.5
    João  2026-11-02  2026-11-15  leave          14       0     14     0     0
    João  2026-11-16  2026-11-16  standby         1       0      0     0     0
    João  2026-11-17  2026-11-29  aboard         13      13      0     0    13
    João  2026-11-30  2026-12-06  leave           7       0      7     0     6
    João  2026-12-07  2026-12-09  training        3       0      0     0     6
    João  2026-12-10  2026-12-13  leave           4       0      4     0     2
    João  2026-12-14  2026-12-25  aboard         12      12      0     0    14
    João  2026-12-26  2027-01-06  leave          12       0     12     0     2

    """
  with_tool(() => {
    expect run_command("calendar vessel.json") == CommandResult { stdout: expected }
  })
}

test "owed gives the balances, and each leave that was cut short" with scenarios {
  expected = """
    Leave from 2026-11-02 through 2027-01-06
    Name  Post            Earned  Taken  Paid  Owed  In hand  To make up  Payable
    Ana   Crane operator      41     25   0.5  15.5       12           2      1.5
    João  Crane operator      39     37     0     2        0           2        0

    Leave that was cut short
    Name  Boarded     Days  Made up  Paid  Owed  Status                   Why
    Ana   2026-11-30     2        0   0.5   1.5  payable                  held aboard 1
    Ana   2026-12-26     2        0     0     2  payable from 2027-01-25  recalled early 2
    João  2026-12-14     2        0     0     2  payable from 2027-01-13  training 3

    """
  with_tool(() => {
    expect run_command("owed vessel.json") == CommandResult { stdout: expected }
  })
}

test "owed says when a cut is settled, and when there's none" with scenarios {
  with_tool(() => {
    expect run_changed("owed", "0.5", "2").stdout.contains("0  settled ")
    expect run_changed("owed", `forward": 14`, `forward": 20`).stdout.contains("standby 1\n")
    rate = `"leave_per_day_aboard": `
    expect run_changed("owed", rate + "1", rate + "0.7").stdout
      .ends_with("No leave was cut short.\n")
  })
}

test "the example's balances are the same in a period that starts on 2026-12-20" with scenarios {
  ana = `
    "Ana", "brought_forward": 8,
    "cut_short": [{"boarded": "2026-11-30", "days": 2, "payable_from": "2026-12-30"}]
    `
  joao = `
    "brought_forward": 6,
    "cut_short": [{"boarded": "2026-12-14", "days": 2, "payable_from": "2027-01-13"}]
    `
  file = example
    .replace(`"from": "2026-11-02"`, `"from": "2026-12-20"`)
    .replace(`"Ana"`, ana)
    .replace(`"brought_forward": 14`, joao)
  expected = """
    Leave from 2026-12-20 through 2027-01-06
    Name  Post            Earned  Taken  Paid  Owed  In hand  To make up  Payable
    Ana   Crane operator      22      6   0.5  15.5       12           2      1.5
    João  Crane operator      14     12     0     2        0           2        0

    Leave that was cut short
    Name  Boarded     Days  Made up  Paid  Owed  Status                   Why
    Ana   2026-11-30     2        0   0.5   1.5  payable                  brought forward
    Ana   2026-12-26     2        0     0     2  payable from 2027-01-25  recalled early 2
    João  2026-12-14     2        0     0     2  payable from 2027-01-13  brought forward

    """
  with_tool(() => {
    expect run_command("owed -", input: file) == CommandResult { stdout: expected }
  })
}

test "plan gives the handovers" with scenarios {
  expected = """
    Crane operator: on its normal cycle from 2027-01-25
    Date        Boards  Lands  After days aboard
    2027-01-10  João    Ana                   15
    2027-01-25  Ana     João                  15

    """
  with_tool(() => {
    expect run_command("plan vessel.json") == CommandResult { stdout: expected }
  })
}

test "plan fills an empty post, and says why when it has no plan" with scenarios {
  with_tool(() => {
    landed = `{"boarded": "2026-12-26", "landed": "2027-01-06"}`
    expect run_changed("plan", `{"boarded": "2026-12-26"}`, landed).stdout.lines()[2]
      == "2027-01-07  João    -                      -"
    expect run_changed("plan", "2026-12-09", "2027-01-10").stdout
      == "Crane operator: needs a third person, since neither can be aboard on 2027-01-10\n"
    expect run_changed("plan", "2027-01-06", "9999-12-31").stdout
      == "Crane operator: no safe way back to the cycle was found\n"
  })
}

test "a name can't add a line to a report, or control the terminal" with scenarios {
  with_tool(() => {
    command = each("calendar", "owed", "plan")
    name = each("Ana", "Crane operator")
    printed = run_changed(command, name, `x\n\u001b[2J`).stdout
    expect printed.lines().size == run_changed(command, name, "x").stdout.lines().size
    expect not printed.contains("\u{1b}")
  })
}

test "bad records end with 1, and a bad command line or a missing file with 2" with scenarios {
  with_tool(() => {
    expect run_changed("calendar", "João", "Ana") == refused("Ana is listed twice")
    expect run_changed("calendar", "2027-01-05", "2027-01-07")
      == refused("Ana: the payout on 2027-01-07 is outside the period")
    expect run_changed("calendar", "0.5", "15.5")
      == refused("Ana: more was paid out on 2027-01-05 than the 15 days that were owed")
    expect run_command("calendar x")
      == CommandResult { exit_code: 2, stderr: "days-owed: \"x\": no such file or folder\n" }
    expect run_command("").exit_code == 2
    expect run_command("--help").stdout.contains("usage")
  })
}

// Changes one byte of the example, or truncates it there.
test "damaged input doesn't hang or crash the reader" (position: u16, new_byte: u8?) {
  var input = copy example
  index = Int(position) % input.size
  if new_byte is some(byte) { input[index] = byte } else { input.truncate(index) }
  tasks.isolated(limits: tasks.Limits { cpu: :total(1s), memory: 1 << 28 }, () => {
    _ = crew_file.read(input) catch crew_file.Invalid(_) { return }
  })
}

test "a reader that goes away ends the tool with 141" with scenarios {
  with_tool(() => {
    process = start_command("calendar vessel.json")
    process.close_output()
    expect process.wait_for_exit(1m) == 141
  })
}
