// These tests run the real main on a simulated machine.
import random
import server/scenarios { CommandResult, check_all_or_nothing, read_file, run_command }
import ./samples { Few, Twentieths }

const answers = """
  predicted,outcome,days
  0.2,wrong,1
  0.4,right,6.9
  0.6,wrong,0
  0.60,right,2
  0.9,right,3
  0.9,wrong,7
  """

const expected_report = """
  Short gaps: under 7 days
  5 answers in 3 pools
  No range is clearly overconfident

  predicted   answers  right  recalled  95% band
  20%               1      0        0%  0% to 99.69%
  40% to 60%        3      2    66.67%  0% to 100%
  90%               1      1      100%  4.43% to 100%

  Long gaps: 7 days or more
  1 answer in 1 pool
  No range is clearly overconfident

  predicted  answers  right  recalled  95% band
  90%              1      0        0%  0% to 100%

  """

fn with_tool(scene: fn()) {
  scenarios.run(main, autostart: false, files: [("in", answers), ("out", "old")], scene)
}

fn refusal(exit_code: u8, message: Str) -> CommandResult {
  CommandResult { exit_code, stderr: "honest: {message}\n" }
}

// Each group is a prediction, the number right and the number of answers.
fn rows_of(groups: [(Str, Int, Int)], days: Int = 1) -> Text {
  var rows = ""
  for (predicted, right, count) in groups {
    for i in 0..count { rows.add("{predicted},{Int(i < right)},{days}\n") }
  }

  rows
}

fn expect_report(rows: Str, stdout: Str, options: Str = "") {
  with_tool(() => {
    expect run_command("--report {options}", input: "predicted,outcome,days\n{rows}")
      == CommandResult { stdout }
  })
}

fn expect_summary(rows: Str, lines: Str, options: Str = "") {
  stdout = "gaps,part,from,to,answers,right,expected,shortfall,luck\n{lines}\n"
  with_tool(() => {
    expect run_command("--summary {options}", input: "predicted,outcome,days\n{rows}")
      == CommandResult { stdout }
  })
}

// --- Input, output and failures ---

test "a spreadsheet's export is read, and a gap of exactly --long-from is long" with scenarios {
  export = "\u{feff}Days,word, Outcome ,PREDICTED\r\n2.49,\"a, b\",Right, 0.9\r\n0,c,FALSE,.6\r\n"
    + "\r\n2.5,d,true,8e-1\r\n30,e,wrong,0.80\r\n"
  stdout = """
    gaps,part,from,to,answers,right,expected,shortfall,luck
    short,unshaded,0.6,0.9,2,1,1.5,0.5,1.1
    short,all,0.6,0.9,2,1,1.5,0.5,1.1
    long,unshaded,0.8,0.8,2,1,1.6,0.6,1.1
    long,all,0.8,0.8,2,1,1.6,0.6,1.1

    """
  with_tool(() => {
    scenarios.write_file("export.csv", export)
    expect run_command("export.csv --summary --long-from 2.5") == CommandResult { stdout }
  })
}

test "what look like rows inside a quoted cell aren't answers, and get no warning" with scenarios {
  input = "predicted,outcome,days,word\n0.9,1,1,\"\n0.1,0,1,b\n0.2,0,1,\"\n0.2,0,1,c\n"
  stdout = """
    gaps,part,from,to,answers,right,expected,shortfall,luck
    short,unshaded,0.2,0.9,2,1,1.1,0.1,1.0
    short,all,0.2,0.9,2,1,1.1,0.1,1.0

    """
  with_tool(() => {
    expect run_command("--summary", input: input) == CommandResult { stdout }
  })
}

test "one bad row among good ones leaves no report" with scenarios {
  input = "predicted,outcome,days\n0.9,right,1\n90,right,1\n0.8,wrong,9\n"
  with_tool(() => {
    expect run_command("--report", input: input)
      == refusal(1, "line 3: predicted should be a chance from 0 to 1")
  })
}

test "a word that isn't UTF-8 is refused with its line number" with scenarios {
  with_tool(() => {
    scenarios.write_file("latin", concat([
      "predicted,outcome,days,word\n1,1,1,a\n1,1,1,caf",
      [0xe9],
    ]))
    expect run_command("latin") == refusal(1, "line 3: the text isn't UTF-8")
  })
}

test "each failure has its message and exit code, and changes no file" with scenarios {
  with_tool(() => {
    expect run_command("-o out", input: "{answers}\n90,right,1")
      == refusal(1, "line 8: predicted should be a chance from 0 to 1")
    expect run_command("x -o out") == refusal(2, "\"x\": no such file or folder")
    expect run_command("in -o ./in") == refusal(2, "--out would overwrite the input")
    expect run_command("in -o nowhere/out").exit_code == 3
    expect read_file("in") == answers and read_file("out") == "old"
  })
}

test "whatever fails, the output is the old file or the whole new one" with scenarios {
  with_tool(() => check_all_or_nothing("in -o out"))
}

// --- The chart, the report and their settings ---

test "the chart is printed or saved, and the order of the rows doesn't change it" with scenarios {
  with_tool(() => {
    svg = run_command("in").stdout
    expect svg.starts_with("<svg xmlns=") and svg.ends_with("</svg>\n")
    lines = answers.lines()
    reordered = "{lines[0]}\n{lines[1..].reversed().join("\n")}"
    expect run_command("-o out", input: reordered) == CommandResult {}
    expect read_file("out") == svg
  })
}

test "the report lists the pools of each kind of gap" with scenarios {
  with_tool(() => {
    expect run_command("in --report") == CommandResult { stdout: expected_report }
    expect run_command("--report", input: answers) == CommandResult { stdout: expected_report }
    expect run_command("- --report -o out", input: answers) == CommandResult {}
    expect read_file("out") == expected_report
  })
}

test "the report names an overconfident range, in its own panel" with scenarios {
  with_tool(() => {
    printed = run_command("--report", input: answers + "\n0.8,wrong,30".repeat(5)).stdout
    expect printed.contains("5 answers in 3 pools\nNo range is clearly overconfident\n")

    // The pool reaches 90%, but one wrong answer there isn't enough to bring the band down.
    expect printed.contains("6 answers in 1 pool\nOverconfident at 80%\n")
  })
}

test "the report names a range in full, though two pools' labels round alike" with scenarios {
  rows = rows_of([("0.99999", 50, 100), ("1", 100, 100)])
  expect_report(
    rows,
    """
      Short gaps: under 1 day
      No answers

      Long gaps: 1 day or more
      200 answers in 2 pools
      Overconfident at 99.999%

      predicted  answers  right  recalled  95% band
      100%           100     50       50%  37.63% to 62.37%
      100%           100    100      100%  94.77% to 100%

      """,
    "--seed 2 --long-from 1",
  )
}

test "shuffling many rows, with ties and shared strips, changes neither chart nor report"
    with scenarios {
  set_time_limit(120s)
  var rng = random.new(each(1, 2, 3))
  var rows =
    List.filled_by(600, _ => "0.9{rng.below(200).zero_pad(3)},{rng.below(2)},{rng.below(14)}")
  original = "predicted,outcome,days\n{rows.join("\n")}"
  rng.shuffle(edit rows)
  shuffled = "predicted,outcome,days\n{rows.join("\n")}"
  with_tool(() => {
    for options in ["--seed 5", "--seed 5 --report"] {
      expected = run_command(options, input: original)
      expect expected.stdout.contains("Overconfident at 90")
      expect run_command(options, input: shuffled) == expected
    }
  })
}

test "--long-from moves the split, and a panel may be empty" with scenarios {
  with_tool(() => {
    printed = run_command("in --report --long-from 7.5").stdout
    expect printed.starts_with("Short gaps: under 7.5 days\n6 answers in 2 pools\n")
    expect printed.ends_with("Long gaps: 7.5 days or more\nNo answers\n")
    expect run_command("in --long-from -1").exit_code == 2
    expect run_command("in --long-from nan").exit_code == 2
  })
}

test "--seed chooses the bands" with scenarios {
  with_tool(() => {
    expect run_command("in --report --seed 1").stdout == expected_report
    expect run_command("in --report --seed 2").stdout != expected_report
  })
}

// --- Sparing a low end ---

test "a prediction that was met isn't blamed for a poor one in its pool" with scenarios {
  rows = rows_of([("0.5", 90, 100), ("0.99", 0, 200)])
  expect_report(rows, """
    Short gaps: under 7 days
    300 answers in 1 pool
    Overconfident at 99%

    predicted   answers  right  recalled  95% band
    50% to 99%      300     90       30%  23.87% to 36.64%

    Long gaps: 7 days or more
    No answers

    """)
}

test "a low end that's short by exactly two standard deviations is spared" with scenarios {
  rows = rows_of([("0.5", 40, 100), ("0.99", 0, 200)])
  expect_report(rows, """
    Short gaps: under 7 days
    300 answers in 1 pool
    Overconfident at 99%

    predicted   answers  right  recalled  95% band
    50% to 99%      300     40    13.33%  8.98% to 18.64%

    Long gaps: 7 days or more
    No answers

    """)
}

test "a low end that's one wrong answer past two standard deviations isn't spared" with scenarios {
  rows = rows_of([("0.5", 39, 100), ("0.99", 0, 200)])
  expect_report(rows, """
    Short gaps: under 7 days
    300 answers in 1 pool
    Overconfident at 50% to 99%

    predicted   answers  right  recalled  95% band
    50% to 99%      300     39       13%  8.7% to 18.26%

    Long gaps: 7 days or more
    No answers

    """)
}

test "one wrong answer doesn't get a prediction blamed, but three may" with scenarios {
  rows =
    rows_of([("0.81", 0, 1), ("0.99", 0, 5)]) + rows_of([("0.81", 0, 3), ("0.99", 0, 8)], days: 9)
  expect_summary(rows, """
    short,unshaded,0.81,0.81,1,0,0.8,0.8,0.8
    short,overconfident,0.99,0.99,5,0,5.0,5.0,0.4
    short,all,0.81,0.99,6,0,5.8,5.8,0.9
    long,overconfident,0.81,0.99,11,0,10.4,10.4,1.5
    long,all,0.81,0.99,11,0,10.4,10.4,1.5
    """)
}

test "exactly two answers isn't clearly short, even at 100%" with scenarios {
  rows = rows_of([("1", 0, 2)]) + rows_of([("1", 0, 3)], days: 9)
  expect_summary(rows, """
    short,unshaded,1,1,2,0,2.0,2.0,0.0
    short,all,1,1,2,0,2.0,2.0,0.0
    long,overconfident,1,1,3,0,3.0,3.0,0.0
    long,all,1,1,3,0,3.0,3.0,0.0
    """)
}

test "the longest low end that isn't clearly short is spared, though a shorter one is"
    with scenarios {
  rows = rows_of([("0.5", 39, 100), ("0.6", 70, 100), ("0.99", 0, 200)])
  expect_report(rows, """
    Short gaps: under 7 days
    400 answers in 1 pool
    Overconfident at 99%

    predicted   answers  right  recalled  95% band
    50% to 99%      400    109    27.25%  21.65% to 33.37%

    Long gaps: 7 days or more
    No answers

    """)
}

test "two strips may be clearly short together, though neither is alone" with scenarios {
  rows = rows_of([("0.5", 42, 100), ("0.6", 52, 100), ("0.99", 0, 200)])
  expect_report(rows, """
    Short gaps: under 7 days
    400 answers in 1 pool
    Overconfident at 60% to 99%

    predicted   answers  right  recalled  95% band
    50% to 99%      400     94     23.5%  18.21% to 29.39%

    Long gaps: 7 days or more
    No answers

    """)
}

test "each panel is spared by its own answers" with scenarios {
  rows = rows_of([("0.8", 80, 100), ("1", 20, 100)])
    + rows_of([("0.8", 50, 100), ("1", 20, 100)], days: 9)
  expect_report(rows, """
    Short gaps: under 7 days
    200 answers in 1 pool
    Overconfident at 100%

    predicted    answers  right  recalled  95% band
    80% to 100%      200    100       50%  41.41% to 58.59%

    Long gaps: 7 days or more
    200 answers in 1 pool
    Overconfident at 80% to 100%

    predicted    answers  right  recalled  95% band
    80% to 100%      200     70       35%  27.07% to 43.51%

    """)
}

test "each of a panel's ranges has its own low end spared" with scenarios {
  rows =
    rows_of([("0.3", 30, 100), ("0.4", 0, 200), ("0.5", 60, 100), ("0.9", 90, 100), ("1", 50, 100)])
  expect_report(rows, """
    Short gaps: under 7 days
    600 answers in 3 pools
    Overconfident at 40%, 100%

    predicted    answers  right  recalled  95% band
    30% to 40%       300     30       10%  5.6% to 15.91%
    50%              100     60       60%  45.08% to 73.8%
    90% to 100%      200    140       70%  60% to 78.89%

    Long gaps: 7 days or more
    No answers

    """)
}

test "a good stretch between two poor ones stays shaded" with scenarios {
  rows = rows_of([("0.7", 0, 100), ("0.8", 90, 100), ("0.9", 0, 200)])
  expect_summary(rows, """
    short,overconfident,0.7,0.9,400,90,330.0,240.0,14.8
    short,all,0.7,0.9,400,90,330.0,240.0,14.8
    """)
}

// --- Strips that are far short ---

test "a prediction that plainly failed is named, though honest ones above it are spared"
    with scenarios {
  rows = rows_of([("0.7", 0, 30), ("0.8", 800, 1000), ("0.9", 400, 1000)])
  expect_summary(rows, """
    short,overconfident,0.7,0.7,30,0,21.0,21.0,5.0
    short,unshaded,0.8,0.8,1000,800,800.0,0.0,25.3
    short,overconfident,0.9,0.9,1000,400,900.0,500.0,19.0
    short,all,0.7,0.9,2030,1200,1721.0,521.0,32.0
    """)
}

test "exactly four standard deviations isn't far short, and one more wrong answer is"
    with scenarios {
  rows = rows_of([("0.5", 30, 100), ("0.6", 80, 100), ("0.99", 0, 300)])
    + rows_of([("0.5", 29, 100), ("0.6", 80, 100), ("0.99", 0, 300)], days: 9)
  expect_summary(rows, """
    short,unshaded,0.5,0.6,200,110,110.0,0.0,14.0
    short,overconfident,0.99,0.99,300,0,297.0,297.0,3.4
    short,all,0.5,0.99,500,110,407.0,297.0,14.4
    long,overconfident,0.5,0.5,100,29,50.0,21.0,10.0
    long,unshaded,0.6,0.6,100,80,60.0,-20.0,9.8
    long,overconfident,0.99,0.99,300,0,297.0,297.0,3.4
    long,all,0.5,0.99,500,109,407.0,298.0,14.4
    """)
}

test "exactly ten answers isn't far short, and a far short strip joins its shaded neighbor's range"
    with scenarios {
  rows = rows_of([("0.5", 0, 20), ("0.6", 70, 100), ("0.99", 0, 200)])
    + rows_of([("0.5", 80, 100), ("0.6", 30, 100), ("0.99", 0, 300)], days: 9)
  expect_summary(rows, """
    short,unshaded,0.5,0.6,120,70,70.0,0.0,10.8
    short,overconfident,0.99,0.99,200,0,198.0,198.0,2.8
    short,all,0.5,0.99,320,70,268.0,198.0,11.1
    long,unshaded,0.5,0.5,100,80,50.0,-30.0,10.0
    long,overconfident,0.6,0.99,400,30,357.0,327.0,10.4
    long,all,0.5,0.99,500,110,407.0,297.0,14.4
    """)
}

test "a poor prediction stays unshaded if its band isn't below the diagonal" with scenarios {
  rows = rows_of([("0.9", 9900, 10_000), ("0.95", 0, 300)])
  expect_summary(rows, """
    short,unshaded,0.9,0.95,10300,9900,9285.0,-615.0,60.5
    short,all,0.9,0.95,10300,9900,9285.0,-615.0,60.5
    """)
}

// --- The summary's rows and figures ---

test "the summary can be saved, but doesn't go with the report" with scenarios {
  with_tool(() => {
    refused = run_command("in --summary --report -o out")
    expect refused.exit_code == 2 and read_file("out") == "old"
    expect refused.stderr.contains("--summary can't be used with --report")
    expect run_command("in --summary -o out") == CommandResult {}
    expect read_file("out") == run_command("in --summary").stdout
  })
}

test "the summary has each range and each stretch around them, with short gaps first"
    with scenarios {
  short = [("0.3", 30, 100), ("0.4", 0, 200), ("0.5", 60, 100), ("0.9", 90, 100), ("1", 50, 100)]
  long = [("0.8", 40, 100), ("0.9", 50, 100), ("0.95", 95, 100)]
  rows = rows_of(short, days: 10) + rows_of(long, days: 14)
  expect_summary(
    rows,
    """
      short,unshaded,0.3,0.3,100,30,30.0,0.0,9.2
      short,overconfident,0.4,0.4,200,0,80.0,80.0,13.9
      short,unshaded,0.5,0.9,200,150,140.0,-10.0,11.7
      short,overconfident,1,1,100,50,100.0,50.0,0.0
      short,all,0.3,1,600,230,350.0,120.0,20.3
      long,overconfident,0.8,0.9,200,90,170.0,80.0,10.0
      long,unshaded,0.95,0.95,100,95,95.0,0.0,4.4
      long,all,0.8,0.95,300,185,265.0,80.0,10.9
      """,
    "--long-from 14",
  )
}

test "the summary cuts across a pool, and counts spared answers as unshaded" with scenarios {
  rows = rows_of([("0.5", 90, 100), ("0.99", 0, 200)])
  expect_summary(rows, """
    short,unshaded,0.5,0.5,100,90,50.0,-40.0,10.0
    short,overconfident,0.99,0.99,200,0,198.0,198.0,2.8
    short,all,0.5,0.99,300,90,248.0,158.0,10.4
    """)
}

test "the summary doesn't call a row overconfident just for being short by over its luck"
    with scenarios {
  rows = List.filled_by(9, i => rows_of([("0.{50 + 5 * i}", 8 + i, 20)], days: 30)).join("")
  expect_summary(rows, """
    long,unshaded,0.5,0.9,180,108,126.0,18.0,11.8
    long,all,0.5,0.9,180,108,126.0,18.0,11.8
    """)
}

test "the summary's halves go up, and no shortfall is -0.0" with scenarios {
  rows = "0,0,1\n1e-05,0,1\n0.30000000000000004,1,1\n0.66,0,1\n0.15,1,7\n1,1,7\n"
  expect_summary(rows, """
    short,unshaded,0,0.66,4,1,1.0,0.0,1.3
    short,all,0,0.66,4,1,1.0,0.0,1.3
    long,unshaded,0.15,1,2,2,1.2,-0.8,0.7
    long,all,0.15,1,2,2,1.2,-0.8,0.7
    """)
}

// --- The summary's ends ---

test "the summary gives predictions in full" with scenarios {
  rows = rows_of([("0.6", 60, 100), ("0.814446", 3, 30)])
  expect_summary(rows, """
    short,unshaded,0.6,0.6,100,60,60.0,0.0,9.8
    short,overconfident,0.814446,0.814446,30,3,24.4,21.4,4.3
    short,all,0.6,0.814446,130,63,84.4,21.4,10.7
    """)
}

test "the summary's ends find the rows of an unrounded export" with scenarios {
  rows = rows_of([("0.5", 50, 100), ("0.8999999761581421", 40, 100), ("0.95", 95, 100)])
  expect_summary(rows, """
    short,unshaded,0.5,0.5,100,50,50.0,0.0,10.0
    short,overconfident,0.8999999761581421,0.8999999761581421,100,40,90.0,50.0,6.0
    short,unshaded,0.95,0.95,100,95,95.0,0.0,4.4
    short,all,0.5,0.95,300,185,235.0,50.0,12.4
    """)
}

test "the summary's ends are each panel's own lowest and highest, with no exponent" with scenarios {
  rows = "1.5e-17,0,1\n0.3,1,1\n0.30000000000000004,0,1\n"
    + "0.29999999999999993,1,9\n0.30,0,9\n0.9999999999999999,1,9\n"
  expect_summary(rows, """
    short,unshaded,0.000000000000000015,0.30000000000000004,3,1,0.6,-0.4,1.3
    short,all,0.000000000000000015,0.30000000000000004,3,1,0.6,-0.4,1.3
    long,unshaded,0.29999999999999993,0.9999999999999999,3,2,1.6,-0.4,1.3
    long,all,0.29999999999999993,0.9999999999999999,3,2,1.6,-0.4,1.3
    """)
}

test "the summary's ends have no sign, and even the least float is written out" with scenarios {
  rows = each("-0.0,0,1\n0,0,1\n", "0,0,1\n-1e-999,0,1\n") + "5e-324,0,9\n"
  least = "0.{"0".repeat(323)}5"
  expect_summary(rows, """
    short,unshaded,0,0,2,0,0.0,0.0,0.0
    short,all,0,0,2,0,0.0,0.0,0.0
    long,unshaded,{least},{least},1,0,0.0,0.0,0.0
    long,all,{least},{least},1,0,0.0,0.0,0.0
    """)
}

// Near 0.9, it takes nine steps from one float to the next to change the fifteenth place.
type Steps = Int where -12 <= it <= 12

test "filtering the file by a summary row's ends selects just its answers, however they round" (
  groups: [(Twentieths, Steps, Few, Few, Bool); 12],
) with scenarios {
  set_time_limit(120s)
  var given = List<(F64, Bool, Str)>(), input = "predicted,outcome,days\n"
  for (twentieths, steps, right, wrong, is_long) in groups {
    var predicted = F64(twentieths) / 20.0
    for _ in 0..steps.abs() {
      predicted = predicted.nextafter(if steps < 0 { 0.0 } else { 1.0 })
    }

    input.add(rows_of([("{predicted}", right, right + wrong + 1)], if is_long { 7 } else { 1 }))
    for i in 0..=right + wrong {
      given.push((predicted, i < right, if is_long { "long" } else { "short" }))
    }
  }

  with_tool(() => {
    lines = run_command("--summary", input: input).stdout.lines()
    var counted = 0
    for line in lines[1..] {
      [gap, name, from, to, count, right, ..] = line.split(',').list() else panic("nine cells")
      [low, high] = [from, to].filter_map(end => end.to_float()) else panic("two numbers")
      own = given.filter(row => row.2 == gap and low <= row.0 <= high)
      expect count == "{own.size}" and right == "{own.count(row => row.1)}"
      expect own.any(row => row.0 == low) and own.any(row => row.0 == high)
      if name != "all" { counted += own.size }
    }

    expect counted == given.size
  })
}

// --- Zooming ---

test "--zoom draws part of the chart, and says what it leaves out" with scenarios {
  rows = rows_of([("0.4", 10, 100), ("0.8", 80, 100), ("1", 170, 200)])
  with_tool(() => {
    expect run_command("--zoom 0.8,1 -o chart.svg", input: "predicted,outcome,days\n{rows}")
      == CommandResult {}
    svg = read_file("chart.svg") else panic("the chart was saved")
    for shown in [
      `x="0.00" y="458" text-anchor="middle">80%<`,
      `x="440.00" y="458" text-anchor="middle">100%<`,
      `y="444.00" text-anchor="end">80%<`,
      `y="4.00" text-anchor="end">100%<`,
      ">300 of 400 answers in view<",
      ">1 overconfident range wholly outside the view<",
      ">Predicted 80% to under 80.4%: 100 answers, 0 in overconfident ranges<",
      ">Predicted 99.6% to 100%: 200 answers, 200 in overconfident ranges<",
    ] {
      expect svg.contains(shown)
    }
  })
}

const zoomed_chart: [u8] = embed "../test/golden/zoomed.svg"

test "a zoomed chart with shading, a pointer and a pale band is just as it was saved"
    with scenarios {
  short = [
    ("0.2", 0, 60),
    ("0.25", 30, 60),
    ("0.75", 40, 100),
    ("0.76", 80, 100),
    ("0.9", 150, 200),
    ("0.91", 97, 100),
    ("1", 92, 100),
  ]
  input = "predicted,outcome,days\n{rows_of(short)}{rows_of([("0.8", 16, 20)], days: 9)}"
  stdout = zoomed_chart.utf8() else panic("the saved chart is text")
  with_tool(() => {
    expect run_command("--zoom 0.7,1", input: input) == CommandResult { stdout }
  })
}

test "a zoom's ends are read like predictions, and the default is 0,1" with scenarios {
  with_tool(() => {
    expect run_command("in --zoom 0,1") == run_command("in")
    narrowest = run_command("in --zoom 0.3,0.301")
    expect narrowest.stdout.contains(">30.02%<")
    expect run_command("in --zoom 0.30000000000000004,301e-3") == narrowest
    expect run_command("in --zoom ' 0.3 , 0.301'") == narrowest
  })
}

test "a bad zoom is refused by name, and so is one beside --summary or --report" with scenarios {
  zooms = [
    "0.9,0.9005", "0.9,0.900999999999999", "0.9,0.9", "1,0.8", "80,100", "-0.1,0.5", "0.8", "0.8,",
    ",1", "0,0.5,1", "nan,1", "''",
  ]
  with_tool(() => {
    for zoom in zooms {
      refused = run_command("in -o out --zoom {zoom}")
      expect refused.exit_code == 2 and refused.stdout == ""
      expect refused.stderr.lines()[0].contains("--zoom")
    }

    for other in ["--summary", "--report"] {
      for zoom in ["0.8,1", "0,1"] {
        refused = run_command("in {other} --zoom {zoom}")
        expect refused.exit_code == 2 and refused.stdout == ""
        expect refused.stderr.contains("--zoom can't be used with {other}")
      }
    }

    expect read_file("out") == "old"
  })
}

// --- Joining small pools ---

const spiky: List<(Str, Int, Int)> = [
  ("0.7", 0, 1),
  ("0.8", 80, 100),
  ("0.9", 90, 100),
  ("0.95", 2, 2),
]

test "--min-pool joins a small pool at either end to its one neighbor" with scenarios {
  rows = rows_of(spiky)
  expect_report(
    rows,
    """
      Short gaps: under 7 days
      203 answers in 2 pools
      No range is clearly overconfident

      predicted   answers  right  recalled  95% band
      70% to 80%      101     80    79.21%  0% to 89.58%
      90% to 95%      102     92     90.2%  79.39% to 100%

      Long gaps: 7 days or more
      No answers

      """,
    "--min-pool 10",
  )
}

test "a small pool in the middle joins the neighbor whose recall is closer" with scenarios {
  rows = rows_of([("0.5", 25, 50), ("0.55", 7, 10), ("0.8", 48, 60), ("0.9", 18, 20)])
  expect_report(
    rows,
    """
      Short gaps: under 7 days
      140 answers in 3 pools
      No range is clearly overconfident

      predicted   answers  right  recalled  95% band
      50%              50     25       50%  30.12% to 69.88%
      55% to 80%       70     55    78.57%  34.96% to 92.25%
      90%              20     18       90%  68.11% to 99.94%

      Long gaps: 7 days or more
      No answers

      """,
    "--min-pool 20",
  )
}

test "a small pool that's exactly as close to both neighbors joins the lower one" with scenarios {
  rows = rows_of([("0.2", 10, 60), ("0.3", 1, 3), ("0.5", 30, 60)])
  expect_report(
    rows,
    """
      Short gaps: under 7 days
      123 answers in 2 pools
      No range is clearly overconfident

      predicted   answers  right  recalled  95% band
      20% to 30%       63     11    17.46%  6.03% to 66.02%
      50%              60     30       50%  32.81% to 67.19%

      Long gaps: 7 days or more
      No answers

      """,
    "--min-pool 5",
  )
}

test "a joined pool that's still small joins again, unless it has no neighbor" with scenarios {
  rows = rows_of([("0.5", 2, 4), ("0.6", 3, 5), ("0.7", 3, 4), ("0.8", 32, 40)])
    + rows_of([("0.6", 1, 2), ("0.7", 2, 3), ("0.9", 3, 4)], days: 10)
  expect_report(
    rows,
    """
      Short gaps: under 7 days
      53 answers in 2 pools
      No range is clearly overconfident

      predicted   answers  right  recalled  95% band
      50% to 70%       13      8    61.54%  0.32% to 93.58%
      80%              40     32       80%  58.35% to 94.36%

      Long gaps: 7 days or more
      9 answers in 1 pool
      No range is clearly overconfident

      predicted   answers  right  recalled  95% band
      60% to 90%        9      6    66.67%  0% to 100%

      """,
    "--min-pool 10",
  )
}

test "a small pool stays if joining it would take the curve out of the band" with scenarios {
  rows = rows_of([("0.7", 0, 9), ("0.9", 900, 1000)])
  expect_report(
    rows,
    """
      Short gaps: under 7 days
      1,009 answers in 2 pools
      Overconfident at 70%

      predicted  answers  right  recalled  95% band
      70%              9      0        0%  0% to 45.38%
      90%           1000    900       90%  87.64% to 92.07%

      Long gaps: 7 days or more
      No answers

      """,
    "--min-pool 10",
  )
}

test "a join isn't undone, so --min-pool 10 can leave a pool of one answer" with scenarios {
  rows = rows_of([("0.5", 0, 9), ("0.8", 9, 10), ("0.9", 1, 1)])
  expect_report(
    rows,
    """
      Short gaps: under 7 days
      20 answers in 2 pools
      Overconfident at 50%

      predicted   answers  right  recalled  95% band
      50% to 80%       19      9    47.37%  0% to 100%
      90%               1      1      100%  45.46% to 100%

      Long gaps: 7 days or more
      No answers

      """,
    "--min-pool 10",
  )
}

test "joining doesn't widen an overconfident range" with scenarios {
  rows = rows_of([("0.6", 1, 3), ("0.95", 120, 200), ("0.99", 3, 4)], days: 30)
  expect_report(
    rows,
    """
      Short gaps: under 7 days
      No answers

      Long gaps: 7 days or more
      207 answers in 1 pool
      Overconfident at 95%

      predicted   answers  right  recalled  95% band
      60% to 99%      207    124     59.9%  0% to 100%

      """,
    "--min-pool 10",
  )
}

test "joining doesn't change the summary" with scenarios {
  rows = rows_of([("0.6", 1, 3), ("0.95", 120, 200), ("0.99", 3, 4)], days: 30)
  expect_summary(
    rows,
    """
      long,unshaded,0.6,0.6,3,1,1.8,0.8,1.7
      long,overconfident,0.95,0.95,200,120,190.0,70.0,6.2
      long,unshaded,0.99,0.99,4,3,4.0,1.0,0.4
      long,all,0.6,0.99,207,124,195.8,71.8,6.4
      """,
    each("--min-pool 10", ""),
  )
}

test "a zoom's vertical axis follows the joined pools, and the chart says that they're joined"
    with scenarios {
  input = "predicted,outcome,days\n{rows_of(spiky)}"
  with_tool(() => {
    expect run_command("--zoom 0.7,0.95 --min-pool 10 -o chart.svg", input: input)
      == CommandResult {}
    svg = read_file("chart.svg") else panic("the chart was saved")
    expect svg.count(`class="pool"`) == 2
    for shown in [
      ">203 answers in 2 pools<",
      ">Predicted 70% to 80%, recalled 79.21% (80 of 101)<",
      ">Predicted 90% to 95%, recalled 90.2% (92 of 102)<",
      `y="444.00" text-anchor="end">70%<`,
      `y="4.00" text-anchor="end">95%<`,
      ">Pools under 10 answers are joined where possible. Seed 1<",
    ] {
      expect svg.contains(shown)
    }

    plain = run_command("--zoom 0.7,0.95", input: input).stdout
    for shown in [
      `y="444.00" text-anchor="end">0%<`,
      `y="4.00" text-anchor="end">100%<`,
      ">Seed 1<",
    ] {
      expect plain.contains(shown)
    }
  })
}

test "--min-pool 1 changes nothing, and anything but a whole number from 1 is refused by name"
    with scenarios {
  with_tool(() => {
    for options in ["", "--report", "--summary", "--zoom 0.2,0.6"] {
      expect run_command("in {options} --min-pool 1") == run_command("in {options}")
    }

    for least in ["0", "-1", "2.5", "1e1", "ten", "''", ""] {
      refused = run_command(
        "-o out --min-pool {least}",
        input: "predicted,outcome,days\n0.9,1,1\n0.9,0,1\n",
      )
      expect refused.exit_code == 2 and refused.stdout == ""
      expect refused.stderr.lines()[0].contains("--min-pool")
    }

    expect read_file("out") == "old"
  })
}
