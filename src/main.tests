// These tests run the real main on a simulated machine.
import tasks
import server/scenarios { CommandResult, run_command, start_command }

const example: [u8] = embed "../examples/vessel.json"

pub fn with_tool(scene: fn()) {
  scenarios.run(main, autostart: false, files: [("vessel.json", example.utf8_lossy())], scene)
}

// Runs a command on the example with one change.
fn run_changed(command: Str, before: Str, after: Str) -> CommandResult {
  run_command("{command} -", input: example.replace(before, after))
}

pub fn refused(message: Str) -> CommandResult {
  CommandResult { exit_code: 1, stderr: "days-owed: {message}\n" }
}

test "calendar lists every date" with scenarios {
  expected = """
    Name  From        Through     Kind         Days  Earned  Taken  Paid  Owed
    Ana   2026-11-02  2026-11-15  aboard         14      14      0     0    14
    Ana   2026-11-16  2026-11-16  held aboard     1       1      0     0    15
    Ana   2026-11-17  2026-11-29  leave          13       0     13     0     2
    Ana   2026-11-30  2026-12-13  aboard         14      14      0     0    16
    Ana   2026-12-14  2026-12-25  leave          12       0     12     0     4
    Ana   2026-12-26  2026-12-27  recalled        2       2      0     0     6
    Ana   2026-12-28  2027-01-06  aboard         10      10      0   0.5  15.5
    João  2026-11-02  2026-11-15  leave          14       0     14     0     0
    João  2026-11-16  2026-11-16  standby         1       0      0     0     0
    João  2026-11-17  2026-11-29  aboard         13      13      0     0    13
    João  2026-11-30  2026-12-06  leave           7       0      7     0     6
    João  2026-12-07  2026-12-09  training        3       0      0     0     6
    João  2026-12-10  2026-12-13  leave           4       0      4     0     2
    João  2026-12-14  2026-12-25  aboard         12      12      0     0    14
    João  2026-12-26  2027-01-06  leave          12       0     12     0     2

    """
  with_tool(() => {
    expect run_command("calendar vessel.json") == CommandResult { stdout: expected }
  })
}

test "owed gives the balances, and each leave that was cut short" with scenarios {
  expected = """
    Leave from 2026-11-02 through 2027-01-06
    Name  Post            Earned  Taken  Paid  Owed  In hand  To make up  Payable
    Ana   Crane operator      41     25   0.5  15.5       12           2      1.5
    João  Crane operator      39     37     0     2        0           2        0

    Leave that was cut short
    Name  Boarded     Days  Made up  Paid  Owed  Status                   Why
    Ana   2026-11-30     2        0   0.5   1.5  payable                  held aboard 1
    Ana   2026-12-26     2        0     0     2  payable from 2027-01-25  recalled early 2
    João  2026-12-14     2        0     0     2  payable from 2027-01-13  training 3

    """
  with_tool(() => {
    expect run_command("owed vessel.json") == CommandResult { stdout: expected }
  })
}

test "owed says when a cut is settled, and when there's none" with scenarios {
  with_tool(() => {
    expect run_changed("owed", "0.5", "2").stdout.contains("0  settled ")
    expect run_changed("owed", `forward": 14`, `forward": 20`).stdout.contains("standby 1\n")
    rate = `"leave_per_day_aboard": `
    expect run_changed("owed", rate + "1", rate + "0.7").stdout
      .ends_with("No leave was cut short.\n")
  })
}

test "plan gives the handovers" with scenarios {
  expected = """
    Crane operator: on its normal cycle from 2027-01-25
    Date        Boards  Lands  After days aboard
    2027-01-10  João    Ana                   15
    2027-01-25  Ana     João                  15

    """
  with_tool(() => {
    expect run_command("plan vessel.json") == CommandResult { stdout: expected }
  })
}

test "plan fills an empty post, and says why when it has no plan" with scenarios {
  with_tool(() => {
    landed = `{"boarded": "2026-12-26", "landed": "2027-01-06"}`
    expect run_changed("plan", `{"boarded": "2026-12-26"}`, landed).stdout.lines()[2]
      == "2027-01-07  João    -                      -"
    expect run_changed("plan", "2026-12-09", "2027-01-10").stdout
      == "Crane operator: needs a third person, since neither can be aboard on 2027-01-10\n"
    expect run_changed("plan", "2027-01-06", "9999-12-31").stdout
      == "Crane operator: no safe way back to the cycle was found\n"
  })
}

test "a name can't add a line to a report, or control the terminal" with scenarios {
  with_tool(() => {
    command = each("calendar", "owed", "plan")
    name = each("Ana", "Crane operator")
    printed = run_changed(command, name, `x\n\u001b[2J`).stdout
    expect printed.lines().size == run_changed(command, name, "x").stdout.lines().size
    expect not printed.contains("\u{1b}")
  })
}

test "bad records end with 1, and a bad command line or a missing file with 2" with scenarios {
  with_tool(() => {
    expect run_changed("calendar", "João", "Ana") == refused("Ana is listed twice")
    expect run_changed("calendar", "2027-01-05", "2027-01-07")
      == refused("Ana: the payout on 2027-01-07 is outside the period")
    expect run_changed("calendar", "0.5", "15.5")
      == refused("Ana: more was paid out on 2027-01-05 than the 15 days that were owed")
    expect run_command("calendar x")
      == CommandResult { exit_code: 2, stderr: "days-owed: \"x\": no such file or folder\n" }
    expect run_command("").exit_code == 2
    expect run_command("--help").stdout.contains("usage")
  })
}

// Changes one byte of the example, or truncates it there.
test "damaged input doesn't hang or crash the reader" (position: u16, new_byte: u8?) {
  var input = copy example
  index = Int(position) % input.size
  if new_byte is some(byte) { input[index] = byte } else { input.truncate(index) }
  tasks.isolated(limits: tasks.Limits { cpu: :total(1s), memory: 1 << 28 }, () => {
    _ = crew_file.read(input) catch crew_file.Invalid(_) { return }
  })
}

test "a reader that goes away ends the tool with 141" with scenarios {
  with_tool(() => {
    process = start_command("calendar vessel.json")
    process.close_output()
    expect process.wait_for_exit(1m) == 141
  })
}

test "the example's balances are the same in a period that starts on 2026-12-20" with scenarios {
  ana = `
    "Ana", "brought_forward": 8,
    "cut_short": [{"boarded": "2026-11-30", "days": 2, "payable_from": "2026-12-30"}]
    `
  joao = `
    "brought_forward": 6,
    "cut_short": [{"boarded": "2026-12-14", "days": 2, "payable_from": "2027-01-13"}]
    `
  file = example
    .replace(`"from": "2026-11-02"`, `"from": "2026-12-20"`)
    .replace(`"Ana"`, ana)
    .replace(`"brought_forward": 14`, joao)
  expected = """
    Leave from 2026-12-20 through 2027-01-06
    Name  Post            Earned  Taken  Paid  Owed  In hand  To make up  Payable
    Ana   Crane operator      22      6   0.5  15.5       12           2      1.5
    João  Crane operator      14     12     0     2        0           2        0

    Leave that was cut short
    Name  Boarded     Days  Made up  Paid  Owed  Status                   Why
    Ana   2026-11-30     2        0   0.5   1.5  payable                  brought forward
    Ana   2026-12-26     2        0     0     2  payable from 2027-01-25  recalled early 2
    João  2026-12-14     2        0     0     2  payable from 2027-01-13  brought forward

    """
  with_tool(() => {
    expect run_command("owed -", input: file) == CommandResult { stdout: expected }
  })
}

// A file from 2027-01-04 with two posts on 14 and 14. Each of the four people is given by their
// records, and so is each relief.
fn two_posts(agreement: Str, through: Str, people: [Str], reliefs: Str) -> Text {
  rotation = `"rotation": {"first_boards": "2027-01-04", "first_days": 14, "second_days": 14}`
  """
    \{"agreement": \{"leave_per_day_aboard": 1, "longest_stay": 15{agreement}},
     "from": "2027-01-04", "through": "{through}",
     "posts": [
       \{"name": "Crane operator", {rotation},
        "first": \{"name": "Ana", {people[0]}}, "second": \{"name": "João", {people[1]}}},
       \{"name": "Rigger", {rotation},
        "first": \{"name": "Bia", {people[2]}}, "second": \{"name": "Caio", {people[3]}}}
     ],
     "reliefs": [{reliefs}]}
    """
}

const first_stay = `"stays": [{"boarded": "2027-01-04", "landed": "2027-01-18"}]`
const second_stay = `"stays": [{"boarded": "2027-01-18"}]`

// Adds a course to someone's records.
fn training(records: Str, from: Str, through: Str) -> Text {
  "{records}, \"training\": [\{\"from\": \"{from}\", \"through\": \"{through}\"}]"
}

fn expect_plans(file: Str, expected: Str) {
  with_tool(() => {
    expect run_command("plan -", input: file) == CommandResult { stdout: expected }
  })
}

test "a post that can't be filled needs another relief, or a third person" with scenarios {
  ana = training(first_stay, "2027-01-25", "2027-02-28")
  joao = training(second_stay, "2027-02-01", "2027-02-28")
  bia = first_stay + ", " + `
    "training": [{"from": "2027-01-25", "through": "2027-02-01"},
                 {"from": "2027-02-05", "through": "2027-02-10"}]
    `
  rui = `{"name": "Rui", "covers": ["Crane operator"]}`
  expected = """
    Crane operator: needs another relief, since nobody can be aboard on 2027-02-16
    This counts on Rui, and no other relief, as the pair alone can't fill 2027-02-01.

    Rigger: needs a third person, since neither can be aboard on 2027-02-05

    """
  people = [ana[..], joao[..], bia[..], second_stay]
  expect_plans(two_posts(`, "least_ashore": 5`, "2027-01-24", people, rui), expected)
}

// A file from 2027-01-04 with one post, which Rui covers. Each person is given by their records.
fn one_post(
  through: Str,
  ana: Str,
  joao: Str,
  rui: Str = `"stays": []`,
  days: (Int, Int) = (14, 14),
  longest: Int = 15,
  least_ashore: Int = 5,
) -> Text {
  """
    \{"agreement": \{"leave_per_day_aboard": 1, "longest_stay": {longest},
                   "least_ashore": {least_ashore}},
     "from": "2027-01-04", "through": "{through}",
     "posts": [\{
       "name": "Rigger",
       "rotation": \{"first_boards": "2027-01-04", "first_days": {days.0}, "second_days": {days.1}},
       "first": \{"name": "Ana", {ana}}, "second": \{"name": "João", {joao}}
     }],
     "reliefs": [\{"name": "Rui", "covers": ["Rigger"], {rui}}]}
    """
}

test "a post with no plan is told the date that a later post's plan leaves it" with scenarios {
  bia = training(`"stays": []`, "2027-01-20", "2027-03-20")
  caio = training(`"stays": []`, "2027-01-20", "2027-02-20")
  ana = training(first_stay, "2027-02-01", "2027-02-14")
  rui = `
    {"name": "Rui", "covers": ["Crane operator", "Rigger"],
     "stays": [{"post": "Rigger", "boarded": "2027-01-22"}]}
    `
  expected = """
    Crane operator: on its normal cycle from 2027-02-15
    Date        Boards  Lands  After days aboard
    2027-02-01  Rui     João                  14
    2027-02-15  João    Rui                   14

    Rigger: needs another relief, since nobody can be aboard on 2027-01-31
    This counts on Rui, and no other relief, as the pair alone can't fill 2027-01-25.

    """
  expect_plans(
    two_posts("", "2027-01-24", [ana[..], second_stay, bia[..], caio[..]], rui),
    expected,
  )
}

fn with_flights(flight_days: Str, file: Str) -> Text {
  file.replace(`"posts"`, "\"flight_days\": {flight_days}, \"posts\"")
}

// A file like `one_post`'s, with no relief and no least time ashore.
fn rigger(through: Str, ana: Str, joao: Str, longest: Int, days: (Int, Int) = (14, 14)) -> Text {
  file = one_post(through, ana, joao, days: days, longest: longest, least_ashore: 1)
  file.replace(`{"name": "Rui", "covers": ["Rigger"], "stays": []}`, "")
}

const twice_weekly = `["Thursday", "Monday"]`

test "a post that's empty on a first date with no flight is told that date" with scenarios {
  file = with_flights(twice_weekly, rigger("2027-01-18", first_stay, `"stays": []`, longest: 21))
  expect_plans(file, "Rigger: needs a special flight by 2027-01-19\n")
}

// A post on 14 and 14. Each of its pair is given by their name and their records.
fn post_of(name: Str, first: (Str, Str), second: (Str, Str)) -> Text {
  """
    \{"name": "{name}",
     "rotation": \{"first_boards": "2027-01-04", "first_days": 14, "second_days": 14},
     "first": \{"name": "{first.0}", {first.1}}, "second": \{"name": "{second.0}", {second.1}}}
    """
}

// A file from 2027-01-04 with any posts.
fn crew_of(through: Str, posts: [Text], reliefs: Str = "", longest: Int = 21) -> Text {
  """
    \{"agreement": \{"leave_per_day_aboard": 1, "longest_stay": {longest}},
     "from": "2027-01-04", "through": "{through}",
     "posts": [{posts.join(", ")}], "reliefs": [{reliefs}]}
    """
}

const no_stays = `"stays": []`
const never_landed = `"stays": [{"boarded": "2027-01-04"}]`

test "a post whose flight didn't come needs a special flight, and not a person" with scenarios {
  cook = post_of("Cook", ("Ana", never_landed), ("João", no_stays))
  file = with_flights(twice_weekly, crew_of("2027-01-18", [cook], longest: 15))
  expect_plans(file, "Cook: needs a special flight by 2027-01-19\n")
}

const rui_for_both = `{"name": "Rui", "covers": ["Cook", "Rigger"]}`
const rui_and_eva = rui_for_both + `, {"name": "Eva", "covers": ["Cook"]}`

test "a date with no flight comes with the last flight before it" with scenarios {
  ana = training(never_landed, "2027-02-07", "2027-02-07")
  joao = training(no_stays, "2027-02-07", "2027-02-07")
  file = crew_of("2027-01-13", [post_of("Cook", ("Ana", ana), ("João", joao))])
  expected = """
    Cook: needs a third person, since neither can be aboard on 2027-02-07
    The last flight before that is on 2027-02-01.

    """
  expect_plans(with_flights(`["Monday"]`, file), expected)
}

test "after a Monday's flight, each post is told what it lacks until Thursday's" with scenarios {
  aboard = training(never_landed, "2027-01-20", "2027-01-20")
  ashore = training(no_stays, "2027-01-20", "2027-01-20")
  leo = training(first_stay, "2027-01-21", "2027-01-21")
  mia = training(second_stay, "2027-01-21", "2027-01-21")
  posts: List<Text> = [
    post_of("Cook", ("Ana", never_landed), ("João", second_stay)),
    post_of("Rigger", ("Bia", aboard), ("Caio", no_stays)),
    post_of("Welder", ("Duda", first_stay), ("Enzo", no_stays)),
    post_of("Medic", ("Gil", aboard), ("Iara", ashore)),
    post_of("Deck hand", ("Leo", leo), ("Mia", mia)),
  ]
  expected = """
    Cook: needs a special flight by 2027-01-19

    Rigger: needs a special flight by 2027-01-20

    Welder: needs a special flight by 2027-01-19

    Medic: needs a third person, since neither can be aboard on 2027-01-20
    There is no flight before that.

    Deck hand: needs a third person, since neither can be aboard on 2027-01-21

    """
  file = crew_of("2027-01-18", posts, `{"name": "Rui", "covers": ["Rigger"]}`)
  expect_plans(with_flights(twice_weekly, file), expected)
}

test "two posts whose dates count on one relief both say so" with scenarios {
  aboard = training(never_landed, "2027-02-01", "2027-02-28")
  ashore = training(no_stays, "2027-02-01", "2027-02-28")
  posts: List<Text> = [
    post_of("Cook", ("Ana", aboard), ("João", ashore)),
    post_of("Rigger", ("Bia", aboard), ("Caio", ashore)),
  ]
  expected = """
    Cook: needs another relief, since nobody can be aboard on 2027-02-21
    The last flight before that is on 2027-02-18.
    This counts on Rui, and no other relief, as the pair alone can't fill 2027-02-01.

    Rigger: needs another relief, since nobody can be aboard on 2027-02-21
    The last flight before that is on 2027-02-18.
    This counts on Rui, and no other relief, as the pair alone can't fill 2027-02-01.

    """
  file = crew_of("2027-01-13", posts, rui_and_eva, longest: 20)
  expect_plans(with_flights(twice_weekly, file), expected)
}

test "the name of a relief who's counted on can't add a line" with scenarios {
  away = training(no_stays, "2027-01-14", "2027-02-28")
  cook = post_of("Cook", ("Ana", away), ("João", away))
  expected = """
    Cook: needs another relief, since nobody can be aboard on 2027-02-04
    This counts on R\u{FFFD}ui, and no other relief, as the pair alone can't fill 2027-01-14.

    """
  expect_plans(crew_of("2027-01-13", [cook], `{"name": "R\nui", "covers": ["Cook"]}`), expected)
}
