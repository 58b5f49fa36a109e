// The command's options, and where it saves. What it saves is tested in seeds.tests,
// saved_puzzles.tests and saved_books.tests.
import server/scenarios { main_host, read_file, run_command, write_file }
import ./reading
import ./saved

// Runs a scene on a simulated machine that has the real main, and a file named "taken".
pub fn with_tool(scene: fn()) {
  scenarios.run(main, autostart: false, files: [("taken", "")], scene)
}

// Saving.

fn file_names() -> Set<Text> { main_host().edit_disk(disk => Set.of(disk.files.keys())) }

test "it saves the pages in a new folder, and the same ones for the same seed" with scenarios {
  with_tool(() => {
    ran = run_command("--level easy --seed 7 --out class/monday")
    expect ran.exit_code == 0 and ran.stdout.starts_with("Saved ladder-easy-7-plan.svg")
    expect run_command("-l easy -s 7") == ran

    for name in ["ladder-easy-7-plan.svg", "ladder-easy-7-key.svg"] {
      page = saved.file("class/monday/{name}")
      expect page.starts_with("<svg") and read_file("./{name}") == page
      expect page.contains(`width="190mm" height="254mm" viewBox="0 0 760 1016"`)
      expect page.contains("The Key") == name.contains("key")
    }
  })
}

test "a book is one file, which replaces an old one and leaves the other kind alone"
    with scenarios {
  stem = "class/ladder-book-2-0-0-seed-7"
  (one_sided, two_sided) = ("{stem}.html", "{stem}-two-sided.html")
  (option, name, other) = each(("", one_sided, two_sided), ("--two-sided", two_sided, one_sided))
  has_other = each(false, true)
  with_tool(() => {
    write_file(name, "an old book\n")
    if has_other { write_file(other, "an old book\n") }
    before = file_names()
    expect run_command("{option} --book 2,0,0 --seed 7 --out class").exit_code == 0
    expect saved.file(name).starts_with("<!doctype html>")
    expect saved.file(name).contains("Ladders to Cut Out") == (name == two_sided)
    expect file_names() == before and (not has_other or saved.file(other) == "an old book\n")
  })
}

test "a seed that's picked at random makes the same puzzle again" with scenarios {
  with_tool(() => {
    ran = run_command("--level easy")
    seed = ran.stdout.split('-').get(2) else panic("no file was named")
    expect run_command("--level easy --seed {seed}") == ran
  })
}

test "a seed that's picked at random makes the same book again" with scenarios {
  with_tool(() => {
    ran = run_command("--book 2,0,0")
    [seed] = reading.each_between(ran.stdout, "-seed-", ".html") else panic("no file was named")
    expect run_command("--book 2,0,0 --seed {seed}") == ran
  })
}

// Options.

test "the help explains --two-sided, even beside it" with scenarios {
  with_tool(() => {
    ran = run_command("--two-sided --help")
    expect ran.exit_code == 0 and ran == run_command("--help")
    expect ran.stdout.lines()
      .any(line => line.contains("--two-sided") and line.contains("both sides"))
  })
}

// Checks that the run exits with 2, prints nothing, makes nothing and names `fault` in its error.
fn expect_refusal(options: Str, fault: Str) {
  with_tool(() => {
    before = file_names()
    ran = run_command("--out class {options}")
    expect ran.exit_code == 2 and ran.stdout == "" and ran.stderr.contains(fault)
    expect file_names() == before and not main_host().edit_disk(disk => disk.is_folder("class"))
  })
}

test "a wrong level or seed, or a stray word, is refused" with scenarios {
  (options, fault) = each(
    ("--level expert", "--level"),
    ("--level expert --seed 1", "--level"),
    ("--seed -1", "--seed"),
    ("--seed 4294967296", "--seed"),
    ("--level easy --seed 4294967296", "--seed"),
    ("--seed x", "--seed"),
    ("extra", "operands"),
  )
  expect_refusal(options, fault)
}

test "wrong counts, or any level beside them, exit with 2, name --book and make nothing"
    with scenarios {
  options = each(
    "--book 0,0,0",
    "--book 20,10,1",
    "--book -1,2,3",
    "--book 3,2",
    "--book=",
    "--book",
    "--book 1,1,0 --level medium",
    "-l easy --book=1,0,0",
    "--level expert --book 1,0,0",
    "--level expert --book=1,0,0",
    "--book=1,0,0 -lexpert",
    "--book 1,0,0 --level",
    "--level --book 1,0,0",
    "--two-sided --book 0,0,0",
    "--two-sided --book 1,0,0 --level easy",
  )
  expect_refusal("--seed 1 {options}", "--book")
}

test "--two-sided without --book exits with 2, names --two-sided and makes nothing" with scenarios {
  options = each(
    "--two-sided",
    "--two-sided --level easy --seed 1",
    "--two-sided --level expert",
    "--seed x --two-sided",
    "--two-sided=yes",
  )
  expect_refusal(options, "--two-sided")
}

test "of several mistakes, the same one always wins" with scenarios {
  (options, error) = each(
    ("--nope --two-sided", "--two-sided can only be used with --book"),
    ("--two-sided --book", "--book needs a value after it: E,M,H"),
    ("--seed x --level expert --book 1,0,0", "--level can't be used with --book"),
    ("--book 0,0,0 --level expert", "--level can't be used with --book"),
    ("--level easy --book 1,0,0 --seed x", "--seed has to be an integer"),
  )
  expect_refusal(options, "ladder: {error} (see --help)\n")
}

// Saves that fail.

// Checks that the run exits with 1, prints nothing and names `path` in its error.
fn expect_failed_save(options: Str, path: Str) {
  ran = run_command(options)
  expect ran.exit_code == 1 and ran.stdout == "" and ran.stderr.contains(path)
}

test "if the folder can't be made, the error names it, or the book that was to go in it"
    with scenarios {
  (options, path) = each(
    ("--level easy", "taken"),
    ("--level easy --seed 1", "taken"),
    ("--book 1,0,0 --seed 2", "ladder-book-1-0-0-seed-2.html"),
    ("--book 2,0,0 --seed 7", "ladder-book-2-0-0-seed-7.html"),
    ("--book 2,0,0 --seed 7 --two-sided", "ladder-book-2-0-0-seed-7-two-sided.html"),
  )
  with_tool(() => expect_failed_save("{options} --out taken", path))
}

test "if a folder has the name of a page or a book, the error names that file" with scenarios {
  (options, folder, name) = each(
    ("--level easy --seed 1435", "", "ladder-easy-1435-plan.svg"),
    ("--level medium --seed 64 --out class", "class/", "ladder-medium-64-plan.svg"),
    ("--book 2,0,0 --seed 7", "", "ladder-book-2-0-0-seed-7.html"),
    ("--book 2,0,0 --seed 7 --two-sided", "", "ladder-book-2-0-0-seed-7-two-sided.html"),
  )
  with_tool(() => {
    write_file("{folder}{name}/note", "a folder has the file's name\n")
    expect_failed_save(options, name)
  })
}

test "the plan is saved, even if its key can't be" with scenarios {
  with_tool(() => {
    write_file("ladder-easy-7-key.svg/note", "a folder has the key's name\n")
    expect_failed_save("--level easy --seed 7", "ladder-easy-7-key.svg")
    expect saved.file("ladder-easy-7-plan.svg").ends_with("</svg>\n")
  })
}
