// The command line's folder. The other tests of the real main are filed by subject, and share
// harness.tests.
import io
import server/scenarios { CommandResult, main_host, run_command, write_file }
import ./harness { with_database }

with scenarios

test "a wrong folder is refused" {
  with_database(() => {
    expect run_command("db init") == CommandResult {
      exit_code: 2,
      stderr: "changefeed: a new database needs an empty folder\n",
    }

    expect run_command("other {each("table", "run")}")
      == CommandResult { exit_code: 2, stderr: "changefeed: there's no database in that folder\n" }
    expect run_command("other init --segment-bytes 0").exit_code == 2
  })
}

test "a script given in place of the folder is a wrong argument, and not a failing disk" {
  with_database(() => {
    write_file("script", "status\n")
    expect run_command("script run")
      == CommandResult { exit_code: 2, stderr: "changefeed: there's no database in that folder\n" }
  })
}

test "every command refuses every kind of path that can't be a database, and leaves it alone" {
  with_database(() => {
    main_host().run_function(() => io.make_folders("shop/catalog"))
    write_file("shop/catalog/tea", "mine")
    path = each("shop", "shop/catalog", "shop/catalog/tea", "shop/catalog/tea/db")
    command = each(
      "init",
      "run",
      "table",
      "status",
      "checkpoint",
      "subscribe a",
      "watch a",
      "feed a",
      "ack a 0",
      "rewind a 0",
      "unsubscribe a",
    )
    ended = run_command("{path} {command}")
    expect ended.exit_code == 2 and ended.stdout == ""
    expect main_host().run_function(() => io.list_names("shop") + io.list_names("shop/catalog"))
      == ["catalog", "tea"]
  })
}
