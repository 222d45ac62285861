// The two rules that only new callouts have to meet: no renumbered tows, and no placeholders.
import server/scenarios { CommandResult, run_command, write_file }
import ../main { refused, with_tool }
import ../messages { placeholder, same_tow }
import ../samples { csv_of }

test "a billed tow isn't billed again under another id" with scenarios {
  with_tool(() => {
    write_file("tows", csv_of([
      "7,Ann Lee,Basic,ABC 123,battery,2027-01-02T14:00:00Z,5",
      "8,Bo Diaz,Plus,XYZ 789,brakes,2027-01-03T08:00:00Z,20",
    ]))
    write_file("billed", csv_of(["007,Ann Lee,Basic,ABC 123,battery,2027-01-02T14:00:00Z,5"]))
    expect run_command("tows rates billed{each("", " --member 'Bo Diaz'")}")
      == refused([same_tow("tows:2", "7", "007", "billed:2")])
  })
}

test "of two new rows for one tow, the later line is the bad one" with scenarios {
  with_tool(() => {
    write_file("tows", csv_of([
      "C1,Ann Lee,Basic,ABC 123,battery,2027-01-02T14:00:00Z,5",
      "C2,Bo Diaz,Plus,XYZ 789,brakes,2027-01-03T08:00:00Z,20",
      "c1,Ann Lee,BASIC,abc-123,Battery.,2027-01-02T09:00:00-05:00,5.00",
    ]))
    expect run_command("tows rates") == refused([same_tow("tows:4", "c1", "C1", "tows:2")])
  })
}

test "a placeholder doesn't join two strangers' tows" with scenarios {
  with_tool(() => {
    write_file("tows", csv_of([
      "C1,Ann Lee,Basic,N/A,battery,2027-01-02T09:00:00Z,5",
      "C2,Bob Diaz,Plus,N/A,battery,2027-01-02T12:00:00Z,80",
    ]))
    expect run_command("tows rates")
      == refused([placeholder("tows:2", "N/A"), placeholder("tows:3", "N/A")])
  })
}

test "a placeholder is a whole vehicle, and never a fault" with scenarios {
  with_tool(() => {
    write_file("tows", csv_of([
      "C1,Ann Lee,Basic,NA 1,unknown,2027-01-02T09:00:00Z,5",
      "C2,Bob Diaz,Plus,No-Plate,battery,2027-01-02T12:00:00Z,80",
    ]))
    expect run_command("tows rates") == refused([placeholder("tows:3", "NOPLATE")])
  })
}

test "a renumbered placeholder is called the same tow, however it's written" with scenarios {
  with_tool(() => {
    write_file("tows", csv_of(["7,Ann Lee,Basic,n/a,battery,2027-01-02T14:00Z,5"]))
    write_file("billed", csv_of(["007,Ann Lee,Basic,N/A,battery,2027-01-02T14:00:00Z,5"]))
    expect run_command("tows rates billed") == refused([same_tow("tows:2", "7", "007", "billed:2")])
  })
}

test "renumbered rows and placeholders that are already billed are accepted" with scenarios {
  seven = "7,Ann Lee,Basic,ABC 123,battery,2027-01-02T14:00:00Z,5"
  no_plate = "C3,Bob Diaz,Plus,N/A,brakes,2027-01-02T15:00:00Z,80"
  stdout = """
    C4: club pays $65.00, Ann Lee owes $22.50, of $87.50
      ABC123 was towed 5 miles for battery at 2027-01-02T14:00:01Z.
      Repeat of 007: same vehicle and fault, within 48 hours of 2027-01-02T14:00:00Z.
      The Basic plan covers 5 miles per incident: 0 miles available, 0 miles left after this tow.
      The club pays the $65.00 hookup fee and for 0 miles, and the member for 5 miles, at $4.50 a mile.

    C5: club pays $87.50, Cy Park owes $4.50, of $92.00
      NONE2 was towed 6 miles for unknown at 2027-01-03T08:00:00Z.
      New incident: no earlier tow of this vehicle for this fault.
      The Basic plan covers 5 miles per incident: 5 miles available, 0 miles left after this tow.
      The club pays the $65.00 hookup fee and for 5 miles, and the member for 1 mile, at $4.50 a mile.

    Total: 2 new, 0 corrected, 2 already billed: club pays $152.50, members owe $27.00, of $179.50

    """
  with_tool(() => {
    write_file("tows", csv_of([
      seven,
      no_plate,
      "C4,Ann Lee,Basic,ABC 123,battery,2027-01-02T14:00:01Z,5",
      "C5,Cy Park,Basic,NONE 2,unknown,2027-01-03T08:00:00Z,6",
    ]))
    write_file("billed", csv_of(["00{seven}", seven, no_plate]))
    expect run_command("tows rates billed") == CommandResult { stdout }
  })
}
