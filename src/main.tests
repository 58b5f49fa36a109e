// The command's options, and where it saves. What it saves is tested in seeds.tests,
// saved_puzzles.tests and saved_books.tests.
import server/scenarios { main_host, read_file, run_command, write_file }
import ./reading
import ./saved

// Runs a scene on a simulated machine that has the real main, and a file named "taken".
pub fn with_tool(scene: fn()) {
  scenarios.run(main, autostart: false, files: [("taken", "")], scene)
}

// Saving.

fn file_names() -> Set<Text> { main_host().edit_disk(disk => Set.of(disk.files.keys())) }

test "it saves the pages in a new folder, and the same ones for the same seed" with scenarios {
  with_tool(() => {
    ran = run_command("--level easy --seed 7 --out class/monday")
    expect ran.exit_code == 0 and ran.stdout.starts_with("Saved ladder-easy-7-plan.svg")
    expect run_command("-l easy -s 7") == ran

    for name in ["ladder-easy-7-plan.svg", "ladder-easy-7-key.svg"] {
      page = saved.file("class/monday/{name}")
      expect page.starts_with("<svg") and read_file("./{name}") == page
      expect page.contains(`width="190mm" height="254mm" viewBox="0 0 760 1016"`)
      expect page.contains("The Key") == name.contains("key")
    }
  })
}

test "a book is one file, which replaces an old one" with scenarios {
  with_tool(() => {
    name = "class/ladder-book-2-0-0-seed-7.html"
    write_file(name, "an old book\n")
    before = file_names()
    expect run_command("--book 2,0,0 --seed 7 --out class").exit_code == 0
    expect read_file(name)?.starts_with("<!doctype html>") == true
    expect file_names() == before
  })
}

test "a two-sided book replaces an old one, and leaves the one-sided book alone" with scenarios {
  with_tool(() => {
    stem = "class/ladder-book-2-0-0-seed-7"
    for name in ["{stem}.html", "{stem}-two-sided.html"] { write_file(name, "an old book\n") }
    before = file_names()
    expect run_command("--two-sided --book 2,0,0 --seed 7 --out class").exit_code == 0
    expect read_file("{stem}-two-sided.html")?.contains("Ladders to Cut Out") == true
    expect read_file("{stem}.html") == "an old book\n" and file_names() == before
  })
}

test "a seed that's picked at random makes the same puzzle again" with scenarios {
  with_tool(() => {
    ran = run_command("--level easy")
    seed = ran.stdout.split('-').get(2) else panic("no file was named")
    expect run_command("--level easy --seed {seed}") == ran
  })
}

test "a seed that's picked at random makes the same book again" with scenarios {
  with_tool(() => {
    ran = run_command("--book 2,0,0")
    [seed] = reading.each_between(ran.stdout, "-seed-", ".html") else panic("no file was named")
    expect run_command("--book 2,0,0 --seed {seed}") == ran
  })
}

// Options.

test "the help explains --two-sided, even beside it" with scenarios {
  with_tool(() => {
    ran = run_command("--two-sided --help")
    expect ran.exit_code == 0 and ran == run_command("--help")
    expect ran.stdout.lines()
      .any(line => line.contains("--two-sided") and line.contains("both sides"))
  })
}

test "a wrong option exits with 2, and a folder that can't be made with 1" with scenarios {
  with_tool(() => {
    for wrong in ["--level expert", "--seed -1", "--seed 4294967296", "--seed x", "extra"] {
      expect run_command(wrong).exit_code == 2
    }

    ran = run_command("--level easy --out taken")
    expect ran.exit_code == 1 and ran.stdout == "" and ran.stderr.contains("taken")
  })
}

test "wrong counts, or any level beside them, exit with 2, name --book and make nothing"
    with scenarios {
  options = each(
    "--book 0,0,0",
    "--book 20,10,1",
    "--book -1,2,3",
    "--book 3,2",
    "--book=",
    "--book",
    "--book 1,1,0 --level medium",
    "-l easy --book=1,0,0",
    "--level expert --book 1,0,0",
    "--book=1,0,0 -lexpert",
    "--book 1,0,0 --level",
    "--level --book 1,0,0",
    "--two-sided --book 0,0,0",
    "--two-sided --book 1,0,0 --level easy",
  )
  with_tool(() => {
    before = file_names()
    ran = run_command("--seed 1 --out class {options}")
    expect ran.exit_code == 2 and ran.stdout == "" and ran.stderr.contains("--book")
    expect file_names() == before and not main_host().edit_disk(disk => disk.is_folder("class"))
  })
}

test "--two-sided without --book exits with 2, names --two-sided and makes nothing" with scenarios {
  options = each(
    "--two-sided",
    "--two-sided --level easy --seed 1",
    "--two-sided --level expert",
    "--seed x --two-sided",
    "--two-sided=yes",
  )
  with_tool(() => {
    before = file_names()
    ran = run_command("--out class {options}")
    expect ran.exit_code == 2 and ran.stdout == "" and ran.stderr.contains("--two-sided")
    expect file_names() == before and not main_host().edit_disk(disk => disk.is_folder("class"))
  })
}

// Saves that fail.

test "a run that fails prints nothing, and its error names what's wrong" with scenarios {
  (options, exit_code, named) = each(
    ("--level expert --seed 1", 2, "level"),
    ("--level easy --seed 4294967296", 2, "seed"),
    ("--level easy --seed 1 --out taken", 1, "taken"),
    ("--level easy --seed 1435", 1, "ladder-easy-1435-plan.svg"),
    ("--level medium --seed 64 --out class", 1, "ladder-medium-64-plan.svg"),
  )
  scenarios.run(
    main,
    autostart: false,
    files: [
      ("taken", "a file\n"),
      ("ladder-easy-1435-plan.svg/note", "a folder has the page's name\n"),
      ("class/ladder-medium-64-plan.svg/note", "a folder has the page's name\n"),
    ],
    () => {
      ran = run_command(options)
      expect ran.exit_code == exit_code and ran.stdout == "" and ran.stderr.contains(named)
    },
  )
}

test "a book that can't be saved exits with 1, names its file and prints nothing" with scenarios {
  out = each("", "--out taken")
  with_tool(() => {
    write_file("ladder-book-2-0-0-seed-7.html/note", "a folder has the book's name\n")
    ran = run_command("--book 2,0,0 --seed 7 {out}")
    expect ran.exit_code == 1 and ran.stdout == ""
    expect ran.stderr.contains("ladder-book-2-0-0-seed-7.html")
  })
}

test "a two-sided book that can't be saved exits with 1, names its file and prints nothing"
    with scenarios {
  out = each("", "--out taken")
  with_tool(() => {
    name = "ladder-book-2-0-0-seed-7-two-sided.html"
    write_file("{name}/note", "a folder has the book's name\n")
    ran = run_command("--book 2,0,0 --seed 7 --two-sided {out}")
    expect ran.exit_code == 1 and ran.stdout == "" and ran.stderr.contains(name)
  })
}
