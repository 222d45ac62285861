// Which tows share an incident, and the statements that they get.
import random
import server/scenarios { CommandResult, run_command, write_file }
import ../main { first_lines, rows, with_tool }
import ../samples { csv_of, rates_text }

test "each callout is billed, in time order" with scenarios {
  with_tool(() => {
    result = run_command("tows rates")
    expect result.exit_code == 0 and result.stderr == ""
    expect first_lines(result.stdout) == [
      "C1: club pays $78.50, Ann owes $0.00, of $78.50",
      "C4: club pays $87.50, Ann owes $0.00, of $87.50",
      "C5: club pays $336.13, Bob owes $0.00, of $336.13",
      "C6: club pays $243.87, Cy owes $46.13, of $290.00",
      "C2: club pays $74.00, Ann owes $45.00, of $119.00",
      "C3: club pays $87.50, Ann owes $4.50, of $92.00",
    ]
  })
}

test "shuffling the file changes no byte of the output" (seed: u16) with scenarios {
  var shuffled = copy rows, rng = random.new(seed)
  rng.shuffle(edit shuffled)
  with_tool(() => {
    write_file("shuffled", csv_of(shuffled))
    expect run_command("shuffled rates") == run_command("tows rates")
  })
}

test "punctuation in a fault or a plate doesn't give a repeat a fresh allowance" with scenarios {
  tows = """
    id,member,plan,vehicle,fault,time,miles,notes
    C1,Ann,Basic,ABC 123,flat tire,2027-01-02T08:00:00Z,3,"rim 17"", bent"
    C2,Ann,Basic,ABC 123,flat-tire,2027-01-02T09:00:00Z,5,
    C3,Ann,Basic,ABC 123,"Flat, tire.",2027-01-02T10:00:00Z,5,
    C4,Ann,Basic,A.B.C.123,flat tire,2027-01-02T11:00:00Z,5,

    """
  stdout = """
    C1: club pays $78.50, Ann owes $0.00, of $78.50
      ABC123 was towed 3 miles for flat tire at 2027-01-02T08:00:00Z.
      New incident: no earlier tow of this vehicle for this fault.
      The Basic plan covers 5 miles per incident: 5 miles available, 2 miles left after this tow.
      The club pays the $65.00 hookup fee and for 3 miles, and the member for 0 miles, at $4.50 a mile.

    C2: club pays $74.00, Ann owes $13.50, of $87.50
      ABC123 was towed 5 miles for flat tire at 2027-01-02T09:00:00Z.
      Repeat of C1: same vehicle and fault, within 48 hours of 2027-01-02T08:00:00Z.
      The Basic plan covers 5 miles per incident: 2 miles available, 0 miles left after this tow.
      The club pays the $65.00 hookup fee and for 2 miles, and the member for 3 miles, at $4.50 a mile.

    C3: club pays $65.00, Ann owes $22.50, of $87.50
      ABC123 was towed 5 miles for flat tire at 2027-01-02T10:00:00Z.
      Repeat of C1: same vehicle and fault, within 48 hours of 2027-01-02T08:00:00Z.
      The Basic plan covers 5 miles per incident: 0 miles available, 0 miles left after this tow.
      The club pays the $65.00 hookup fee and for 0 miles, and the member for 5 miles, at $4.50 a mile.

    C4: club pays $65.00, Ann owes $22.50, of $87.50
      ABC123 was towed 5 miles for flat tire at 2027-01-02T11:00:00Z.
      Repeat of C1: same vehicle and fault, within 48 hours of 2027-01-02T08:00:00Z.
      The Basic plan covers 5 miles per incident: 0 miles available, 0 miles left after this tow.
      The club pays the $65.00 hookup fee and for 0 miles, and the member for 5 miles, at $4.50 a mile.

    """
  with_tool(() => {
    write_file("tows", tows)
    expect run_command("tows rates") == CommandResult { stdout }
  })
}

test "other words, other signs and a letter for a digit each get their own" with scenarios {
  tows = """
    id,member,plan,vehicle,fault,time,miles
    C1,Ann,Basic,AB0 123,flat tire,2027-01-02T08:00:00Z,5
    C2,Ann,Basic,AB0 123,flattire,2027-01-02T09:00:00Z,5
    C3,Ann,Basic,AB0 123,flat/tire,2027-01-02T10:00:00Z,5
    C4,Ann,Basic,ABO 123,flat tire,2027-01-02T11:00:00Z,5
    """
  with_tool(() => {
    write_file("tows", tows)
    result = run_command("tows rates")
    expect result.exit_code == 0
    expect first_lines(result.stdout)
      == ["C1", "C2", "C3", "C4"].map(id => "{id}: club pays $87.50, Ann owes $0.00, of $87.50")
  })
}

test "C10 comes before C9 in a tie, and a canceled tow of 0 miles counts" with scenarios {
  tows = """
    id,member,plan,vehicle,fault,time,miles,status
    C9,Bob Diaz,Plus,ABC 123,battery,2027-01-02T14:00:00Z,0.02,done
    C10,Ann Lee,Basic,ABC 123,battery,2027-01-02T14:00:00Z,4.99,done
    C11,Cy Park,Basic,JKL 456,engine,2027-01-03T08:00:00Z,0,canceled
    C12,Cy Park,Basic,JKL 456,engine,2027-01-05T07:00:00Z,6,done

    """
  stdout = """
    C10: club pays $87.46, Ann Lee owes $0.00, of $87.46
      ABC123 was towed 4.99 miles for battery at 2027-01-02T14:00:00Z.
      New incident: no earlier tow of this vehicle for this fault.
      The Basic plan covers 5 miles per incident: 5 miles available, 0.01 miles left after this tow.
      The club pays the $65.00 hookup fee and for 4.99 miles, and the member for 0 miles, at $4.50 a mile.

    C9: club pays $65.04, Bob Diaz owes $0.05, of $65.09
      ABC123 was towed 0.02 miles for battery at 2027-01-02T14:00:00Z.
      Repeat of C10: same vehicle and fault, within 48 hours of 2027-01-02T14:00:00Z.
      The Basic plan covers 5 miles per incident: 0.01 miles available, 0 miles left after this tow.
      The club pays the $65.00 hookup fee and for 0.01 miles, and the member for 0.01 miles, at $4.50 a mile.

    C11: club pays $65.00, Cy Park owes $0.00, of $65.00
      JKL456 was towed 0 miles for engine at 2027-01-03T08:00:00Z.
      New incident: no earlier tow of this vehicle for this fault.
      The Basic plan covers 5 miles per incident: 5 miles available, 5 miles left after this tow.
      The club pays the $65.00 hookup fee and for 0 miles, and the member for 0 miles, at $4.50 a mile.

    C12: club pays $87.50, Cy Park owes $4.50, of $92.00
      JKL456 was towed 6 miles for engine at 2027-01-05T07:00:00Z.
      Repeat of C11: same vehicle and fault, within 48 hours of 2027-01-03T08:00:00Z.
      The Basic plan covers 5 miles per incident: 5 miles available, 0 miles left after this tow.
      The club pays the $65.00 hookup fee and for 5 miles, and the member for 1 mile, at $4.50 a mile.

    """
  with_tool(() => {
    write_file("tows", tows)
    expect run_command("tows rates") == CommandResult { stdout }
  })
}

test "a time may leave out its seconds, even in a copy" with scenarios {
  stdout = """
    C2: club pays $74.00, Ann Lee owes $9.00, of $83.00
      ABC123 was towed 4 miles for battery at 2027-01-04T14:00:00Z.
      Repeat of C1: same vehicle and fault, within 48 hours of 2027-01-02T14:00:00Z.
      The Basic plan covers 5 miles per incident: 2 miles available, 0 miles left after this tow.
      The club pays the $65.00 hookup fee and for 2 miles, and the member for 2 miles, at $4.50 a mile.

    C3: club pays $83.00, Ann Lee owes $0.00, of $83.00
      ABC123 was towed 4 miles for battery at 2027-01-04T14:01:00Z.
      New incident: over 48 hours since C1 opened the last one, at 2027-01-02T14:00:00Z.
      The Basic plan covers 5 miles per incident: 5 miles available, 1 mile left after this tow.
      The club pays the $65.00 hookup fee and for 4 miles, and the member for 0 miles, at $4.50 a mile.

    Total: 2 new, 0 corrected, 1 already billed: club pays $157.00, members owe $9.00, of $166.00

    """
  with_tool(() => {
    write_file("tows", csv_of([
      "C1,Ann Lee,Basic,ABC 123,battery,2027-01-02T09:00-05:00,3",
      "C2,Ann Lee,Basic,ABC 123,battery,2027-01-04T14:00Z,4",
      "C3,Ann Lee,Basic,ABC 123,battery,2027-01-04 19:31+05:30,4",
    ]))
    write_file("billed", csv_of(["C1,Ann Lee,Basic,ABC 123,battery,2027-01-02T14:00:00Z,3"]))
    expect run_command("tows rates billed") == CommandResult { stdout }
  })
}

test "a tow of exactly the longest is billed, and its incident may go further" with scenarios {
  tows = """
    id,member,plan,vehicle,fault,time,miles
    C1,Bob,Plus,XYZ 789,engine,2027-01-02T08:00:00Z,1200
    C2,Bob,Plus,XYZ 789,engine,2027-01-04T08:00:00Z,10

    """
  stdout = """
    C1: club pays $515.00, Bob owes $4950.00, of $5465.00
      XYZ789 was towed 1200 miles for engine at 2027-01-02T08:00:00Z.
      New incident: no earlier tow of this vehicle for this fault.
      The Plus plan covers 100 miles per incident: 100 miles available, 0 miles left after this tow.
      The club pays the $65.00 hookup fee and for 100 miles, and the member for 1100 miles, at $4.50 a mile.

    C2: club pays $65.00, Bob owes $45.00, of $110.00
      XYZ789 was towed 10 miles for engine at 2027-01-04T08:00:00Z.
      Repeat of C1: same vehicle and fault, within 48 hours of 2027-01-02T08:00:00Z.
      The Plus plan covers 100 miles per incident: 0 miles available, 0 miles left after this tow.
      The club pays the $65.00 hookup fee and for 0 miles, and the member for 10 miles, at $4.50 a mile.

    """
  with_tool(() => {
    write_file("tows", tows)
    write_file("rates", "{rates_text}longest tow = 1200\n")
    expect run_command("tows rates") == CommandResult { stdout }
  })
}
