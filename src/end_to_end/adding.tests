// Starting a report with `add`.
import server/scenarios { run_command, write_file }
import ./helpers { add_log, expiry, id_to, log_id, patrol, refusal, with_handsets }

test "a report that's added twice is listed once" with scenarios {
  with_handsets(() => {
    expect patrol("asha status") == "asha has 0 reports\n"
    _ = patrol("camp {add_log}")
    expect patrol("camp status").lines() == [
      "camp has 1 report",
      "ID                FROM  TO  NAME  BYTES  EXPIRES               STATE",
      "{log_id()}  camp  -   log   56/56  {expiry}  complete",
    ]
  })
}

test "a report needs contents, a usable name and a future expiry" with scenarios {
  with_handsets(() => {
    expect run_command("camp add empty") == refusal("the report is empty")
    expect run_command("camp add log --expires 1960-01-01T00:00:00Z")
      == refusal("the expiry has already passed")
    expect run_command("camp add log --name ../log").exit_code == 2

    long = "x".repeat(101)
    write_file(long, "x")
    expect run_command("camp add {long}")
      == refusal("the file's name can't be a report's, so give one with --name")
    _ = patrol("camp add {long} --name short")
    expect patrol("camp add ./log --expires {expiry}") == "{log_id()}\n"
  })
}

test "each addressee makes another report, and a handset can't address itself" with scenarios {
  with_handsets(() => {
    expect run_command("camp {add_log} --to camp")
      == refusal("a handset can't address a report to itself")
    expect run_command("camp {add_log} --to a/b").exit_code == 2
    expect patrol("camp {add_log} --to base") == "{id_to("base")}\n"
    expect patrol("camp {add_log} --to asha") == "{id_to("asha")}\n"
    expect patrol("camp status").lines() == [
      "camp has 3 reports",
      "ID                FROM  TO    NAME  BYTES  EXPIRES               STATE",
      "{log_id()}  camp  -     log   56/56  {expiry}  complete",
      "{id_to("base")}  camp  base  log   56/56  {expiry}  complete",
      "{id_to("asha")}  camp  asha  log   56/56  {expiry}  complete",
    ]
  })
}
