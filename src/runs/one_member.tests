// Runs with --member.
import server/scenarios { CommandResult, run_command, write_file }
import ../main {
  ann_first, ann_repeat, first_lines, nothing_new, refused, total_too_large, unknown_member,
  with_tool,
}
import ../messages { unknown_plan }
import ../samples { columns, csv_of, rates_text }

test "a member is shown just their own statements, with no total" with scenarios {
  tows = csv_of([
    "C3,Ann Lee,Basic,ABC 123,battery,2027-01-03T17:30:00-05:00,12",
    "C2,Bo Diaz,Plus,XYZ 789,flat tire,2027-01-02T18:00:00Z,40",
    "C1,Ann Lee,Basic,ABC 123,battery,2027-01-02T09:00:00-05:00,3",
    "C4,Cy Park,Basic,JKL 456,engine,2027-01-04T08:00:00Z,9",
  ])
  stdout = """
    C1: club pays $78.50, Ann Lee owes $0.00, of $78.50
      ABC123 was towed 3 miles for battery at 2027-01-02T14:00:00Z.
      New incident: no earlier tow of this vehicle for this fault.
      The Basic plan covers 5 miles per incident: 5 miles available, 2 miles left after this tow.
      The club pays the $65.00 hookup fee and for 3 miles, and the member for 0 miles, at $4.50 a mile.

    C3: club pays $74.00, Ann Lee owes $45.00, of $119.00
      ABC123 was towed 12 miles for battery at 2027-01-03T22:30:00Z.
      Repeat of C1: same vehicle and fault, within 48 hours of 2027-01-02T14:00:00Z.
      The Basic plan covers 5 miles per incident: 2 miles available, 0 miles left after this tow.
      The club pays the $65.00 hookup fee and for 2 miles, and the member for 10 miles, at $4.50 a mile.

    """
  with_tool(() => {
    write_file("tows", tows)
    expect run_command(`tows rates --member "Ann Lee"`) == CommandResult { stdout }
  })
}

test "the whole name has to match, in any case or spacing, and is shown as written" with scenarios {
  tows = csv_of([
    "C1,Ann Leeson,Basic,QRS 111,engine,2027-01-02T08:00:00Z,7",
    "C2,ANN LEE,Basic,ABC 123,battery,2027-01-02T10:00:00Z,4",
    "C3,Ann Lee,Basic,ABC 123,flat tire,2027-01-02T15:00:00Z,6.5",
  ])
  stdout = """
    C2: club pays $83.00, ANN LEE owes $0.00, of $83.00
      ABC123 was towed 4 miles for battery at 2027-01-02T10:00:00Z.
      New incident: no earlier tow of this vehicle for this fault.
      The Basic plan covers 5 miles per incident: 5 miles available, 1 mile left after this tow.
      The club pays the $65.00 hookup fee and for 4 miles, and the member for 0 miles, at $4.50 a mile.

    C3: club pays $87.50, Ann Lee owes $6.75, of $94.25
      ABC123 was towed 6.5 miles for flat tire at 2027-01-02T15:00:00Z.
      New incident: no earlier tow of this vehicle for this fault.
      The Basic plan covers 5 miles per incident: 5 miles available, 0 miles left after this tow.
      The club pays the $65.00 hookup fee and for 5 miles, and the member for 1.5 miles, at $4.50 a mile.

    """
  with_tool(() => {
    write_file("tows", tows)
    expect run_command(`--member "ann  lee" tows rates`) == CommandResult { stdout }
  })
}

test "a full stop in a name doesn't hide a member's tow, but a comma makes another name"
    with scenarios {
  stdout = """
    C2: club pays $65.00, Ann B Lee owes $22.50, of $87.50
      ABC123 was towed 5 miles for battery at 2027-01-03T09:00:00Z.
      Repeat of C1: same vehicle and fault, within 48 hours of 2027-01-02T14:00:00Z.
      The Basic plan covers 5 miles per incident: 0 miles available, 0 miles left after this tow.
      The club pays the $65.00 hookup fee and for 0 miles, and the member for 5 miles, at $4.50 a mile.

    C4: club pays $74.00, ANN B.LEE owes $0.00, of $74.00
      ABC123 was towed 2 miles for flat tire at 2027-01-03T11:00:00Z.
      New incident: no earlier tow of this vehicle for this fault.
      The Basic plan covers 5 miles per incident: 5 miles available, 3 miles left after this tow.
      The club pays the $65.00 hookup fee and for 2 miles, and the member for 0 miles, at $4.50 a mile.

    Total: 2 new, 0 corrected, 0 already billed: club pays $139.00, members owe $22.50, of $161.50

    """
  with_tool(() => {
    write_file("tows", csv_of([
      "C2,Ann B Lee,Basic,ABC 123,battery,2027-01-03T09:00:00Z,5",
      `C3,"Ann B, Lee",Basic,JKL 456,engine,2027-01-03T10:00:00Z,9`,
      "C4,ANN B.LEE,Basic,ABC 123,flat tire,2027-01-03T11:00:00Z,2",
    ]))
    write_file("billed", csv_of(["C1,Ann B. Lee,Basic,ABC 123,battery,2027-01-02T14:00:00Z,5"]))
    expect run_command(`tows rates billed --member "Ann B. Lee"`) == CommandResult { stdout }
  })
}

test "a member's correction may name another member's tow" with scenarios {
  stdout = """
    Correction to C2: club pays $13.50 less, Ann Lee owes $13.50 more
      Was: club $87.50, member $31.50. Now: club $74.00, member $45.00.
      ABC123 was towed 12 miles for battery at 2027-01-03T22:30:00Z.
      Repeat of C1: same vehicle and fault, within 48 hours of 2027-01-02T14:00:00Z.
      The Basic plan covers 5 miles per incident: 2 miles available, 0 miles left after this tow.
      The club pays the $65.00 hookup fee and for 2 miles, and the member for 10 miles, at $4.50 a mile.

    Total: 0 new, 1 corrected, 0 already billed: club pays -$13.50, members owe $13.50, of $0.00

    """
  with_tool(() => {
    write_file("tows", csv_of(["C1,Bob Diaz,Basic,ABC 123,battery,2027-01-02T14:00:00Z,3"]))
    write_file("billed", csv_of(["C2,Ann Lee,Basic,ABC 123,battery,2027-01-03T22:30:00Z,12"]))
    expect run_command(`tows rates billed --member "Ann Lee"`) == CommandResult { stdout }
  })
}

test "another member's tow still uses up the allowance, and causes a correction" with scenarios {
  bo_first = ann_first.replace("Ann Lee", "Bo Diaz")
  with_tool(() => {
    write_file("both", csv_of([bo_first, ann_repeat]))
    expect first_lines(run_command(`both rates --member "Ann Lee"`).stdout)
      == ["C2: club pays $74.00, Ann Lee owes $45.00, of $119.00"]

    write_file("tows", csv_of([bo_first]))
    write_file("sun", csv_of([ann_repeat]))
    expect first_lines(run_command(`tows rates sun --member "Ann Lee"`).stdout) == [
      "Correction to C2: club pays $13.50 less, Ann Lee owes $13.50 more",
      "Total: 0 new, 1 corrected, 0 already billed: club pays -$13.50, members owe $13.50, of $0.00",
    ]
  })
}

// Ann and Bo each have a late tow, a correction and a copy. Di's tow is new, and Cy's is billed.
fn with_four_members(scene: fn()) {
  with_tool(() => {
    write_file("tows", csv_of([
      "C1,Ann Lee,Basic,ABC 123,battery,2027-01-02T14:00:00Z,3",
      "C2,Ann Lee,Basic,ABC 123,battery,2027-01-03T22:30:00Z,12",
      "C3,Bo Diaz,Basic,XYZ 789,flat tire,2027-01-03T23:00:00Z,8",
      "C5,Bo Diaz,Basic,XYZ 789,flat tire,2027-01-03T09:00:00Z,5",
      "C6,Di Shaw,Plus,MNO 222,lockout,2027-01-04T09:00:00Z,2",
    ]))
    write_file("mon", csv_of([
      "C2,Ann Lee,Basic,ABC 123,battery,2027-01-03T22:30:00Z,12",
      "C3,Bo Diaz,Basic,XYZ 789,flat tire,2027-01-03T23:00:00Z,8",
      "C4,Cy Park,Plus,JKL 456,engine,2027-01-03T23:30:00Z,30",
    ]))
    scene()
  })
}

test "a member's total has just their own statements, corrections and copies" with scenarios {
  stdout = """
    C1: club pays $78.50, Ann Lee owes $0.00, of $78.50
      ABC123 was towed 3 miles for battery at 2027-01-02T14:00:00Z.
      New incident: no earlier tow of this vehicle for this fault.
      The Basic plan covers 5 miles per incident: 5 miles available, 2 miles left after this tow.
      The club pays the $65.00 hookup fee and for 3 miles, and the member for 0 miles, at $4.50 a mile.

    Correction to C2: club pays $13.50 less, Ann Lee owes $13.50 more
      Was: club $87.50, member $31.50. Now: club $74.00, member $45.00.
      ABC123 was towed 12 miles for battery at 2027-01-03T22:30:00Z.
      Repeat of C1: same vehicle and fault, within 48 hours of 2027-01-02T14:00:00Z.
      The Basic plan covers 5 miles per incident: 2 miles available, 0 miles left after this tow.
      The club pays the $65.00 hookup fee and for 2 miles, and the member for 10 miles, at $4.50 a mile.

    Total: 1 new, 1 corrected, 1 already billed: club pays $65.00, members owe $13.50, of $78.50

    """
  with_four_members(() => {
    arguments = each(`tows rates mon --member "Ann Lee"`, `tows rates --member "Ann Lee" mon`)
    expect run_command(arguments) == CommandResult { stdout }
  })
}

test "a member with only a new tow has none of the others' copies counted" with scenarios {
  stdout = """
    C6: club pays $74.00, Di Shaw owes $0.00, of $74.00
      MNO222 was towed 2 miles for lockout at 2027-01-04T09:00:00Z.
      New incident: no earlier tow of this vehicle for this fault.
      The Plus plan covers 100 miles per incident: 100 miles available, 98 miles left after this tow.
      The club pays the $65.00 hookup fee and for 2 miles, and the member for 0 miles, at $4.50 a mile.

    Total: 1 new, 0 corrected, 0 already billed: club pays $74.00, members owe $0.00, of $74.00

    """
  with_four_members(() => {
    expect run_command(`--member "Di Shaw" tows rates mon`) == CommandResult { stdout }
  })
}

test "a member with nothing new or corrected gets just the total" with scenarios {
  with_four_members(() => {
    expect run_command(`tows rates mon --member "Cy Park"`) == nothing_new(copies: 0)
  })
}

test "only the member's own total has to be small enough to count" with scenarios {
  with_four_members(() => {
    write_file("rates", rates_text.replace("65", "50000000000000000"))
    write_file("empty", columns)
    expect run_command(`tows rates empty --member "Di Shaw"`).exit_code == 0
    expect run_command(`tows rates empty --member "Ann Lee"`) == total_too_large()
  })
}

test "a name with no tow in any file is a mistake, and is repeated as it was given" with scenarios {
  name = each("Ann Leigh", "Ann", " aNN  Leigh ", "Ann-Lee", "Zoë O’Neil")
  with_four_members(() => {
    write_file("empty", columns)
    files = each("tows rates mon", "tows rates", "empty rates", "empty rates empty")
    expect run_command("{files} --member '{name}'") == unknown_member(name)
  })
}

test "a blank, missing or second name is a wrong argument, whatever the files" with scenarios {
  (name, problem) = each(
    ("''", "can't be blank"),
    ("'  '", "can't be blank"),
    ("'\t\u{a0}\u{200b}'", "can't be blank"),
    ("'. \u{ff0e}…'", "can't be blank"),
    ("", "needs a value"),
    ("Ann --member Bob", "was given twice"),
  )
  with_tool(() => {
    result = run_command("{each("tows", "missing")} rates --member {name}")
    expect result.exit_code == 2 and result.stdout == "" and result.stderr.contains(problem)
  })
}

test "anyone's bad record stops a member's run, and comes before an unknown name" with scenarios {
  with_tool(() => {
    write_file("tows", csv_of([ann_first, "C7,Bo Diaz,Gold,XYZ 789,brakes,2027-01-02T15:00:00Z,2"]))
    expect run_command("tows rates --member '{each("Ann Lee", "Bo Diaz", "Ann Leigh")}'")
      == refused([unknown_plan("tows:3", "Gold")])
  })
}
