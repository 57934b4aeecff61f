// The command line, the exit codes, and the folders that weren't searched.
import file_details
import io
import server/scenarios { main_host, run_command, start_command }
import ../main { home, with_home, with_machine, with_sheets }
import ./screen { reply, screen }

test "each exit code" with scenarios {
  with_home(() => {
    expect run_command("", input: "1\n").exit_code == 0
    expect run_command("", input: "quit\n1\n").exit_code == 1
    expect run_command("", input: "").exit_code == 1
    expect run_command("/nowhere").exit_code == 2
    expect run_command("--nonsense").exit_code == 2
  })
}

test "needs a folder if there's no home" with scenarios {
  with_machine([], () => {
    result = run_command("")
    expect result.exit_code == 2 and result.stderr.contains("name a FOLDER")
  })
}

test "refuses a time zone that it doesn't know, since every date could be wrong" with scenarios {
  with_machine(["TZ=Nowhere/Land"], () => {
    result = run_command(".")
    expect result.exit_code == 2 and result.stderr.starts_with("findit: TZ is Nowhere/Land")
  })
}

test "searches or reports each FOLDER, and nothing else" with scenarios {
  with_home(() => {
    folders = ["/home/ann/club/league", "/nowhere", "/home/ann/family"]
    first = each(0..3)
    result = run_command((folders[first..] + folders[..first]).join(" "), input: "more\n")
    expect result.stdout.contains("I couldn't search 1 folder:\n  /nowhere: no such file")
    expect result.stdout.contains("I found 5 files.") and result.stdout.contains("no more files")
    for (path, _) in home {
      expect result.stdout.contains(path) == (path != "club/picnic.jpg")
    }
  })
}

test "names a folder that it couldn't search, at first and after each answer" with scenarios {
  with_home(() => {
    main_host().edit_disk(disk => disk.denied.push("/home/ann/family"))
    findit = start_command("")
    report = "I couldn't search 1 folder:\n  /home/ann/family: access is denied\n"
    expect screen(findit).contains(report)
    expect reply(findit, "?").contains("Not searched: /home/ann/family\n")
    expect reply(findit, "folders") == "{report}> "
  })
}

test "reports a link to an unplugged disk, but not the locks that programs leave" with scenarios {
  sheets = each("ab", "")
  with_sheets(sheets, () => {
    main_host().run_function(() => {
      io.make_folders("/x/.browser")
      file_details.make_symlink("../stick/club", "/x/club")
      file_details.make_symlink("ann.123", "/x/.#a.ods")
      file_details.make_symlink("456", "/x/.browser/lock")
    })

    result = run_command("", input: "?\n")
    report =
      "I couldn't search 1 folder:\n  /x/club: it's a link to ../stick/club, which isn't there"
    expect result.stdout.contains("I found {sheets.size} files.\n{report}\n")
    expect result.stdout.count("\nNot searched: /x/club\n") == if sheets.is_empty() { 0 } else { 2 }
    expect result.exit_code == if sheets.is_empty() { 2 } else { 1 }
  })
}
