// Runs with billed files: copies, corrections and the total.
import server/scenarios { CommandResult, run_command, write_file }
import ../main { ann_first, ann_repeat, nothing_new, refused, total_too_large, with_tool }
import ../messages { already_billed }
import ../samples { columns, csv_of, rates_text }

test "a repeat of a billed tow draws on what that tow left" with scenarios {
  stdout = """
    C2: club pays $74.00, Ann Lee owes $45.00, of $119.00
      ABC123 was towed 12 miles for battery at 2027-01-03T22:30:00Z.
      Repeat of C1: same vehicle and fault, within 48 hours of 2027-01-02T14:00:00Z.
      The Basic plan covers 5 miles per incident: 2 miles available, 0 miles left after this tow.
      The club pays the $65.00 hookup fee and for 2 miles, and the member for 10 miles, at $4.50 a mile.

    C3: club pays $155.00, Bo Diaz owes $0.00, of $155.00
      XYZ789 was towed 20 miles for brakes at 2027-01-03T23:00:00Z.
      New incident: no earlier tow of this vehicle for this fault.
      The Plus plan covers 100 miles per incident: 100 miles available, 80 miles left after this tow.
      The club pays the $65.00 hookup fee and for 20 miles, and the member for 0 miles, at $4.50 a mile.

    Total: 2 new, 0 corrected, 0 already billed: club pays $229.00, members owe $45.00, of $274.00

    """
  with_tool(() => {
    write_file("tows", csv_of([
      ann_repeat,
      "C3,Bo Diaz,Plus,XYZ 789,brakes,2027-01-03T23:00:00Z,20",
    ]))
    write_file("sat", csv_of([ann_first]))
    expect run_command("tows rates sat") == CommandResult { stdout }
  })
}

test "overlapping exports, each with its own header, bill no tow twice" with scenarios {
  tows = csv_of([
    "C2,Ann Lee,BASIC,abc-123,Battery.,2027-01-03T17:30:00-05:00,12.00",
    "C4,Ann Lee,Basic,ABC 123,battery,2027-01-04T14:00:00Z,1",
    "C5,Ann Lee,Basic,ABC 123,battery,2027-01-04T14:00:01Z,6",
  ])
  sun = """
    miles,time,fault,vehicle,plan,member,id,note
    12,2027-01-03T22:30:00Z,battery,ABC 123,Basic,Ann Lee,C2,paid
    3,2027-01-02T14:00:00Z,battery,ABC123,Basic,Ann Lee,C1,

    """
  stdout = """
    C4: club pays $65.00, Ann Lee owes $4.50, of $69.50
      ABC123 was towed 1 mile for battery at 2027-01-04T14:00:00Z.
      Repeat of C1: same vehicle and fault, within 48 hours of 2027-01-02T14:00:00Z.
      The Basic plan covers 5 miles per incident: 0 miles available, 0 miles left after this tow.
      The club pays the $65.00 hookup fee and for 0 miles, and the member for 1 mile, at $4.50 a mile.

    C5: club pays $87.50, Ann Lee owes $4.50, of $92.00
      ABC123 was towed 6 miles for battery at 2027-01-04T14:00:01Z.
      New incident: over 48 hours since C1 opened the last one, at 2027-01-02T14:00:00Z.
      The Basic plan covers 5 miles per incident: 5 miles available, 0 miles left after this tow.
      The club pays the $65.00 hookup fee and for 5 miles, and the member for 1 mile, at $4.50 a mile.

    Total: 2 new, 0 corrected, 1 already billed: club pays $152.50, members owe $9.00, of $161.50

    """
  with_tool(() => {
    write_file("tows", tows)
    write_file("sun", sun)
    write_file("sat", csv_of([ann_first]))
    expect run_command("tows rates sun sat") == CommandResult { stdout }
  })
}

test "sending a billed file again charges nobody" with scenarios {
  with_tool(() => {
    write_file("tows", csv_of([ann_first, ann_repeat]))
    expect run_command(each("tows rates tows", "tows rates tows tows")) == nothing_new(copies: 2)
  })
}

test "a billed callout can't be amended" with scenarios {
  with_tool(() => {
    write_file("tows", csv_of([ann_first.replace(",3", ",4"), ann_repeat]))
    write_file("sat", csv_of([ann_first]))
    expect run_command("tows rates sat") == refused([already_billed("tows:2", "C1", "sat:2")])
  })
}

test "a late tow that uses up the allowance corrects its billed repeat" with scenarios {
  tows = csv_of([ann_first, "C6,Bo Diaz,Plus,XYZ 789,brakes,2027-01-05T08:00:00Z,20"])
  billed = csv_of([ann_repeat])
  stdout = """
    C1: club pays $78.50, Ann Lee owes $0.00, of $78.50
      ABC123 was towed 3 miles for battery at 2027-01-02T14:00:00Z.
      New incident: no earlier tow of this vehicle for this fault.
      The Basic plan covers 5 miles per incident: 5 miles available, 2 miles left after this tow.
      The club pays the $65.00 hookup fee and for 3 miles, and the member for 0 miles, at $4.50 a mile.

    Correction to C2: club pays $13.50 less, Ann Lee owes $13.50 more
      Was: club $87.50, member $31.50. Now: club $74.00, member $45.00.
      ABC123 was towed 12 miles for battery at 2027-01-03T22:30:00Z.
      Repeat of C1: same vehicle and fault, within 48 hours of 2027-01-02T14:00:00Z.
      The Basic plan covers 5 miles per incident: 2 miles available, 0 miles left after this tow.
      The club pays the $65.00 hookup fee and for 2 miles, and the member for 10 miles, at $4.50 a mile.

    C6: club pays $155.00, Bo Diaz owes $0.00, of $155.00
      XYZ789 was towed 20 miles for brakes at 2027-01-05T08:00:00Z.
      New incident: no earlier tow of this vehicle for this fault.
      The Plus plan covers 100 miles per incident: 100 miles available, 80 miles left after this tow.
      The club pays the $65.00 hookup fee and for 20 miles, and the member for 0 miles, at $4.50 a mile.

    Total: 2 new, 1 corrected, 0 already billed: club pays $220.00, members owe $13.50, of $233.50

    """
  with_tool(() => {
    write_file("tows", tows)
    write_file("billed", billed)
    expect run_command("tows rates billed") == CommandResult { stdout }
  })
}

test "a late tow that moves the 48 hours gives a billed tow its own allowance" with scenarios {
  tows = csv_of(["C9,Ann Lee,Basic,ABC 123,battery,2027-01-01T00:00:00Z,1"])
  billed = csv_of([
    "C1,Ann Lee,Basic,ABC 123,battery,2027-01-02T12:00:00Z,4",
    "C2,Ann Lee,Basic,ABC 123,battery,2027-01-03T12:00:00Z,8",
  ])
  stdout = """
    C9: club pays $69.50, Ann Lee owes $0.00, of $69.50
      ABC123 was towed 1 mile for battery at 2027-01-01T00:00:00Z.
      New incident: no earlier tow of this vehicle for this fault.
      The Basic plan covers 5 miles per incident: 5 miles available, 4 miles left after this tow.
      The club pays the $65.00 hookup fee and for 1 mile, and the member for 0 miles, at $4.50 a mile.

    Correction to C2: club pays $18.00 more, Ann Lee owes $18.00 less
      Was: club $69.50, member $31.50. Now: club $87.50, member $13.50.
      ABC123 was towed 8 miles for battery at 2027-01-03T12:00:00Z.
      New incident: over 48 hours since C9 opened the last one, at 2027-01-01T00:00:00Z.
      The Basic plan covers 5 miles per incident: 5 miles available, 0 miles left after this tow.
      The club pays the $65.00 hookup fee and for 5 miles, and the member for 3 miles, at $4.50 a mile.

    Total: 1 new, 1 corrected, 0 already billed: club pays $87.50, members owe -$18.00, of $69.50

    """
  with_tool(() => {
    write_file("tows", tows)
    write_file("billed", billed)
    expect run_command("tows rates billed") == CommandResult { stdout }
  })
}

test "a late tow that wins a tie sets another plan, for just its own fault" with scenarios {
  tows = csv_of(["C1,Ann Lee,Basic,ABC 123,battery,2027-01-02T14:00:00Z,2"])
  billed = csv_of([
    "C2,Bo Diaz,Plus,ABC 123,battery,2027-01-02T14:00:00Z,60",
    "C3,Bo Diaz,Plus,ABC 123,brakes,2027-01-02T18:00:00Z,60",
  ])
  stdout = """
    C1: club pays $74.00, Ann Lee owes $0.00, of $74.00
      ABC123 was towed 2 miles for battery at 2027-01-02T14:00:00Z.
      New incident: no earlier tow of this vehicle for this fault.
      The Basic plan covers 5 miles per incident: 5 miles available, 3 miles left after this tow.
      The club pays the $65.00 hookup fee and for 2 miles, and the member for 0 miles, at $4.50 a mile.

    Correction to C2: club pays $256.50 less, Bo Diaz owes $256.50 more
      Was: club $335.00, member $0.00. Now: club $78.50, member $256.50.
      ABC123 was towed 60 miles for battery at 2027-01-02T14:00:00Z.
      Repeat of C1: same vehicle and fault, within 48 hours of 2027-01-02T14:00:00Z.
      The Basic plan covers 5 miles per incident: 3 miles available, 0 miles left after this tow.
      The club pays the $65.00 hookup fee and for 3 miles, and the member for 57 miles, at $4.50 a mile.

    Total: 1 new, 1 corrected, 0 already billed: club pays -$182.50, members owe $256.50, of $74.00

    """
  with_tool(() => {
    write_file("tows", tows)
    write_file("billed", billed)
    expect run_command("tows rates billed") == CommandResult { stdout }
  })
}

test "a correction prices the old shares at the new rates" with scenarios {
  stdout = """
    C3: club pays $65.00, Ann Lee owes $0.00, of $65.00
      ABC123 was towed 0 miles for battery at 2027-01-02T09:00:00Z.
      New incident: no earlier tow of this vehicle for this fault.
      The Basic plan covers 5 miles per incident: 5 miles available, 5 miles left after this tow.
      The club pays the $65.00 hookup fee and for 0 miles, and the member for 0 miles, at $6.00 a mile.

    Correction to C2: club pays $30.00 more, Ann Lee owes $30.00 less
      Was: club $65.00, member $30.00. Now: club $95.00, member $0.00.
      ABC123 was towed 5 miles for battery at 2027-01-04T12:00:00Z.
      New incident: over 48 hours since C3 opened the last one, at 2027-01-02T09:00:00Z.
      The Basic plan covers 5 miles per incident: 5 miles available, 0 miles left after this tow.
      The club pays the $65.00 hookup fee and for 5 miles, and the member for 0 miles, at $6.00 a mile.

    Total: 1 new, 1 corrected, 0 already billed: club pays $95.00, members owe -$30.00, of $65.00

    """
  with_tool(() => {
    write_file("rates", rates_text.replace("4.50", "6.00"))
    write_file("tows", csv_of(["C3,Ann Lee,Basic,ABC 123,battery,2027-01-02T09:00:00Z,0"]))
    write_file("billed", csv_of([
      "C1,Ann Lee,Basic,ABC 123,battery,2027-01-03T09:00:00Z,5",
      "C2,Ann Lee,Basic,ABC 123,battery,2027-01-04T12:00:00Z,5",
    ]))
    expect run_command("tows rates billed") == CommandResult { stdout }
  })
}

test "a total that's too large to count stops just a run that would print it" with scenarios {
  with_tool(() => {
    write_file("rates", rates_text.replace("65", "50000000000000000"))
    write_file("tows", csv_of([ann_first, ann_repeat]))
    write_file("empty", columns)
    expect run_command("tows rates empty") == total_too_large()
    expect run_command("tows rates").exit_code == 0
  })
}
