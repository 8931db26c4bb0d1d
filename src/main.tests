// These tests run the real main on a simulated machine.
import server/scenarios { CommandResult, read_file, run_command, write_file }

const permit = """
  title: Parking permit
  question car: Do you have a car?
    answer: yes or no
  question plate: What is its registration?
    when: car is yes
    answer: text
  """

fn with_tool(scene: fn()) {
  files = [("permit", permit), ("untitled", "\n\ntitle:")]
  scenarios.run(main, autostart: false, files: files.map(x => (x.0, x.1.bytes)), scene)
}

test "outline prints the numbered form" with scenarios {
  stdout = """
    Parking permit

    1  Do you have a car?
        [ ] Yes -> Go to question 2
        [ ] No -> Go to the end of the form

    2  What is its registration?

    """
  with_tool(() => {
    expect run_command("outline permit") == CommandResult { stdout }
  })
}

test "outline reads a file that was saved on Windows" with scenarios {
  source = """
    # Saved on Windows.
    title: Parking permit
    intro: Please write in black ink.

    section: About you
    question name: What is your name?
      hint: As on your licence.
      answer: text

    section: Your car
    question car: Do you have a car?
      answer: yes or no
    question plate: What is its registration?
      when: car is yes
      answer: text
    closing: Send this form to the Parking Office.
    """
  stdout = """
    Parking permit

    == About you ==

    1  What is your name?

    == Your car ==

    2  Do you have a car?
        [ ] Yes -> Go to question 3
        [ ] No -> Go to the end of the form

    3  What is its registration?

    """
  with_tool(() => {
    write_file("windows", "{source}\n".replace("\n", "\r\n"))
    expect run_command("outline windows") == CommandResult { stdout }
  })
}

test "a mistake in the form exits with 1, and any other trouble with 2" with scenarios {
  with_tool(() => {
    expect run_command("outline untitled") == CommandResult {
      exit_code: 1,
      stderr: "paperform: line 3: expected some text after the colon\n",
    }

    expect run_command("outline x")
      == CommandResult { exit_code: 2, stderr: "paperform: \"x\": no such file or folder\n" }
    expect run_command("").exit_code == 2
  })
}

test "labels that differ only in their spacing are a mistake" with scenarios {
  source = """
    title: Housing
    question home: Where do you live?
      answer: one choice
      choice flat: A flat
      choice house: A house
      choice maisonette: A  flat
    """
  stderr = "paperform: line 6: another choice has the same id or the same label\n"
  with_tool(() => {
    write_file("housing", source)
    expect run_command("outline housing") == CommandResult { exit_code: 1, stderr }
  })
}

fn saved(path: Str) -> Text { read_file(path) else panic("{path} wasn't written") }

test "build writes both editions, on the chosen paper" with scenarios {
  (option, size) = each(("", "595 842"), (" --paper letter", "612 792"))
  with_tool(() => {
    stdout = "form.pdf: 1 page\nform-large-print.pdf: 1 page\nstaff-guide.pdf: 1 page\n"
    expect run_command("build permit -o out{option}") == CommandResult { stdout }
    expect saved("out/form.pdf").contains("/MediaBox [0 0 {size}]")
    expect saved("out/form.pdf").contains("/bold 11 Tf")
    expect saved("out/form-large-print.pdf").contains("/bold 18 Tf")
  })
}

const pets_only = """
  title: Pets
  question pets: Tell us about each pet.
    answer: repeated
    item: Pet
    part name: What is its name?
      answer: text
  """

test "build lists each edition's continuation sheets after its form" with scenarios {
  stdout = """
    form.pdf: 1 page
    continuation-sheets.pdf: 1 page
    form-large-print.pdf: 1 page
    continuation-sheets-large-print.pdf: 1 page
    staff-guide.pdf: 1 page

    """
  with_tool(() => {
    write_file("pets", pets_only)
    expect run_command("build pets --out pdf") == CommandResult { stdout }
  })
}

test "a question that's only too long in large print stops every edition" with scenarios {
  choices = List.filled_by(80, at => "choice c{at}: Town {at}\n").join("")
  stderr =
    "paperform: line 2: this doesn't fit on one large-print page, so shorten it or split it\n"
  with_tool(() => {
    write_file("towns", "title: Towns\nquestion town: Where?\nanswer: one choice\n{choices}")
    expect run_command("build towns -o out") == CommandResult { exit_code: 1, stderr }
    expect read_file("out/form.pdf") is none
  })
}

test "continuation sheets are removed once the form has no repeated question" with scenarios {
  cars = "\nquestion cars: Cars?\nanswer: repeated\nitem: Car\npart make: Make?\nanswer: text"
  sheets = ["out/continuation-sheets.pdf", "out/continuation-sheets-large-print.pdf"]
  with_tool(() => {
    write_file("cars", permit + cars)
    expect run_command("build cars -o out").exit_code == 0
    for path in sheets {
      expect saved(path).contains("(Continuation sheet for question 3)")
    }

    write_file("out/other.pdf", "not ours")
    expect run_command("build permit -o out").exit_code == 0
    for path in sheets { expect read_file(path) is none }
    expect saved("out/other.pdf") == "not ours"
  })
}

// Two revisions of a form. Only the first has continuation sheets, and their numbers differ.
fn with_revisions(scene: fn()) {
  pets = "question pets: Pets?\nanswer: repeated\nitem: Pet\npart kind: Kind?\nanswer: text\n"
  with_tool(() => {
    write_file("pets", pets + permit)
    scene()
  })
}

const document_names: List<Text> = [
  "form.pdf", "form-large-print.pdf", "staff-guide.pdf",
  "continuation-sheets.pdf", "continuation-sheets-large-print.pdf",
]

fn documents_in(folder: Str) -> List<Text> {
  document_names.filter_map(name => read_file("{folder}/{name}"))
}

test "a build that can't write one document leaves the others as they were" with scenarios {
  with_revisions(() => {
    expect run_command("build pets -o out").exit_code == 0
    scenarios.remove_file("out/staff-guide.pdf")
    write_file("out/staff-guide.pdf/in-the-way", "")
    before = documents_in("out")
    expect run_command("build permit -o out") == CommandResult {
      exit_code: 2,
      stderr: "paperform: \"out/staff-guide.pdf\": it's a folder\n",
    }

    expect documents_in("out") == before
  })
}

test "whatever goes wrong, the folder never has documents from two builds" with scenarios {
  (first, second) = each(("pets", "permit"), ("permit", "pets"))
  with_revisions(() => {
    expect run_command("build {first} -o out").exit_code == 0
    expect run_command("build {second} -o wanted").exit_code == 0
    (before, wanted) = (documents_in("out"), documents_in("wanted"))

    ending = simulate(() => run_command("build {second} -o out"))
    left = documents_in("out")
    expect left.all(pdf => before.has(pdf)) or left.all(pdf => wanted.has(pdf))
    if ending.exit_code == 0 { expect left == wanted }

    expect run_command("build {second} -o out").exit_code == 0
    expect documents_in("out") == wanted
  })
}

test "a disk that fills at any point leaves all the old documents" with scenarios {
  tenths = each(0..10)
  with_revisions(() => {
    expect run_command("build pets -o wanted").exit_code == 0
    free_bytes = documents_in("wanted").sum(pdf => pdf.size) * tenths / 10
    expect run_command("build permit -o out").exit_code == 0
    before = documents_in("out")
    scenarios.main_host().edit_disk(disk => { disk.free_bytes = free_bytes })
    expect run_command("build pets -o out").exit_code == 2
    expect documents_in("out") == before
  })
}

test "two builds into one folder take turns" with scenarios {
  with_revisions(() => scenarios.check_concurrent("build pets -o out", "build permit -o out"))
}

test "the form file is never replaced or removed, whatever it's called" with scenarios {
  path = "out/{each(document_names)}"
  source = each(permit, pets_only)
  stderr = "paperform: the form is one of the files that --out would replace (see --help)\n"
  with_tool(() => {
    write_file(path, source)
    outcome = run_command("build {path} -o ./out")
    expect read_file(path) == source
    expect outcome == CommandResult { exit_code: 2, stderr }
  })
}

test "both commands refuse a prompt that ends “(optional)”" with scenarios {
  library_card = """
    title: Library card
    question phone: Do you have a phone? (optional)
      answer: yes or no
    question number: What is its number?
      when: phone is yes
      answer: text
    """
  holiday_club = """
    title: Holiday club
    question children: Which children will come?
      answer: repeated
      item: Child
      part nickname: What do they like to be called? (Optional)
        optional: yes
        answer: text
    """
  (source, line) = each((library_card, 2), (holiday_club, 5))
  command = each("outline marked", "build marked -o out")
  stderr =
    "paperform: line {line}: a prompt can't end with '(optional)', so use 'optional: yes' instead\n"
  with_tool(() => {
    write_file("marked", source)
    expect run_command(command) == CommandResult { exit_code: 1, stderr }
    expect read_file("out/form.pdf") is none
  })
}
