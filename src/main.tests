// These tests run the real main on a simulated machine.
import sim
import extra/tui
import server/scenarios {
  HostProcess, becomes_true, read_file, run_command, set_disk_fault, start_command, write_file,
}
import ./driver { backspace, ctrl, down }
import ./samples { case_of }

fn screen(program: HostProcess) -> Text {
  var pane = tui.Pane.new(80, 24, 0)
  _ = pane.push(program.terminal_output().bytes)
  pane.frame(0).text()
}

// Types the keys, and waits for the screen to show the text.
fn press(program: HostProcess, keys: Str, expected: Str) {
  program.type_text(keys)
  expect becomes_true(5s, () => screen(program).contains(expected))
}

fn start() -> HostProcess {
  program = start_command("vale", has_terminal: true)
  press(program, "", "Account")
  program
}

fn start_typing() -> HostProcess {
  write_file("vale/case.json", json.encode(case_of("")))
  program = start()
  press(program, "@\r has sent her form.", "You have sent your form.")
  program
}

fn holds(name: Str, text: Str) -> Bool {
  read_file("vale/{name}") is some(found) and found.contains(text)
}

test "Ctrl-S saves three letters, which outlast a power cut" with scenarios {
  scenarios.run(main, autostart: false, () => {
    program = start_typing()
    press(program, "", "not saved")
    press(program, ctrl('s'), "Saved three letters.")
    expect not screen(program).contains("not saved")
    scenarios.power_loss()
    expect holds("constituent.txt", "You have sent your form.")
    expect holds("agency.txt", "Ms. Vale has sent her form.")
    expect holds("legislator.txt", "Dear Senator Ortiz,")
    press(start(), "", "You have sent your form.")
  })
}

test "the work is saved however the program is ended" with scenarios {
  way = each(0..3)
  scenarios.run(main, autostart: false, () => {
    program = start_typing()
    if way == 2 {
      program.signal(:term)
    } else {
      program.type_text(ctrl(if way == 0 { 'q' } else { 'c' }))
    }

    expect program.wait_for_exit(10s) == [0, 130, 143][way]
    expect holds("constituent.txt", "You have sent your form.")
    expect program.terminal_output().contains("\x1b[?1049l")  // The terminal is put back.
  })
}

test "just looking at a case changes no file" with scenarios {
  scenarios.run(main, autostart: false, () => {
    write_file("vale/case.json", json.encode(case_of("Ms. Vale called.")))
    write_file("vale/agency.txt", "edited")
    program = start()
    press(program, "", "Not what this account gives")
    program.type_text("\t{ctrl('q')}")
    expect program.wait_for_exit(5s) == 0 and read_file("vale/agency.txt") == "edited"
  })
}

test "on a full disk the editor stays open, and prints the case if it has to stop" with scenarios {
  scenarios.run(main, autostart: false, () => {
    program = start_typing()
    set_disk_fault(:full, checks_next_run: false)
    press(program, ctrl('q'), "Not saved:")
    program.type_text(ctrl('c'))
    expect program.wait_for_exit(5s) == 1
    expect program.terminal_output().contains(`"text":"Ms. Vale has sent her form."`)
  })
}

test "a case can't be open twice at once" with scenarios {
  scenarios.run(main, autostart: false, () => {
    first = start_typing()
    second = run_command("vale")
    expect second.exit_code == 1 and second.stderr.contains("open in another window")
    press(first, ctrl('s'), "Saved")
  })
}

test "a damaged case is reported and left alone" with scenarios {
  scenarios.run(main, autostart: false, () => {
    write_file("vale/case.json", "[")
    result = run_command("vale")
    expect result.exit_code == 1 and result.stderr.contains("doesn't hold a valid case")
    expect read_file("vale/case.json") == "["
  })
}

test "the program says so if there's no terminal" with scenarios {
  scenarios.run(main, autostart: false, () => {
    result = run_command("vale")
    expect result.exit_code == 1 and result.stderr.contains("can't use the terminal")
  })
}

test "the screen and all three files say DRAFT until the letter is ready" with scenarios {
  (doubtful, reason, cure) = each(
    (" Mr. Lee met Kai.", "1 question to answer", "{ctrl('a')}1"),
    (` She said "no.`, "a quotation isn't closed", `"`),
  )
  scenarios.run(main, autostart: false, () => {
    program = start_typing()
    press(program, doubtful, "DRAFT: {reason}")
    press(program, ctrl('s'), "Saved three drafts: {reason}.")
    names = ["constituent.txt", "agency.txt", "legislator.txt"]
    for name in names {
      expect read_file("vale/{name}") is some(found) and found.starts_with("DRAFT: {reason}\n")
    }

    press(program, "{cure}{ctrl('s')}", "Saved three letters.")
    expect not screen(program).contains("DRAFT")
    for name in names { expect holds(name, "Dear ") and not holds(name, "DRAFT") }
  })
}

test "a change that's undone after a failed save doesn't stay in the folder" with scenarios {
  scenarios.run(main, autostart: false, () => {
    write_file("vale/case.json", json.encode(case_of("Ms. Vale called.")))
    program = start()
    write_file("vale/agency.txt/in-the-way", "")
    press(program, "{backspace}{ctrl('s')}", "Not saved:")
    press(program, ctrl('z'), "You called.")
    program.type_text(ctrl('c'))
    _ = program.wait_for_exit(5s)
    expect holds("case.json", `"text":"Ms. Vale called."`)
  })
}

test "wherever a save fails, quitting leaves the folder with what the screen showed"
    with scenarios {
  changes_that_work = 3 * each(0..8)
  (keys, text, retold) = each(
    ("", "Ms. Vale called", "You called"),
    (ctrl('z'), "Ms. Vale called.", "You called."),
    ("!", "Ms. Vale called!", "You called!"),
  )
  scenarios.run(main, autostart: false, () => {
    write_file("vale/case.json", json.encode(case_of("Ms. Vale called.")))
    program = start()
    press(program, ctrl('s'), "Saved")
    press(program, backspace, "not saved")
    scenarios.main_host().edit_disk(disk => disk.failing_changes = [changes_that_work])
    program.type_text(ctrl('s'))
    expect becomes_true(
      5s,
      () => ["Saved", "Not saved:"].any(word => screen(program).contains(word)),
    )
    scenarios.main_host().edit_disk(disk => disk.failing_changes = [])
    program.type_text("{keys}{ctrl('q')}")
    expect program.wait_for_exit(5s) == 0
    expect holds("case.json", "\"text\":\"{text}\"")
    expect holds("constituent.txt", "\n{retold}\n")
    expect holds("agency.txt", "\n{text}\n") and holds("legislator.txt", "\n{text}\n")
  })
}

test "a name is asked about once, and the answer is saved with the case" with scenarios {
  text = "Ms. Vale moved to Dayton with her son. Ms. Vale likes Dayton, and she has a job there."
  scenarios.run(main, autostart: false, () => {
    write_file("vale/case.json", json.encode(case_of(text, [], samples.housing_people())))
    program = start()
    press(program, "", "DRAFT: 1 question to answer")
    press(program, ctrl('a'), "Is “Dayton” a person?")
    press(program, "2", "no questions left")
    press(program, ctrl('s'), "Saved three letters.")
    program.type_text(ctrl('q'))
    expect program.wait_for_exit(5s) == 0
    expect holds(
      "constituent.txt",
      "\nYou moved to Dayton with your son. You like Dayton, and you have a job there.\n",
    )
    expect holds("agency.txt", "\n{text}\n") and holds("legislator.txt", "\n{text}\n")
    press(start(), ctrl('a'), "no questions left")
  })
}

test "each file has only its reader's passages, and only the unfinished ones are drafts"
    with scenarios {
  (listed, saved) = each(
    ("agency", "two letters and one draft"),
    ("agency, legislator", "one letter and two drafts"),
  )
  text = "Ms. Vale called. [[{listed}: Ms. Vale met Senator Ortiz and she left.]]"
  scenarios.run(main, autostart: false, () => {
    write_file("vale/case.json", json.encode(case_of(text)))
    press(start(), ctrl('s'), "Saved {saved}: 1 question to answer.")
    expect read_file("vale/constituent.txt") == "Dear Ms. Vale,\n\nYou called.\n\nSincerely,\n\n"
    for name in ["agency", "legislator"] {
      expect holds("{name}.txt", "DRAFT") == listed.contains(name)
      expect holds("{name}.txt", "she left") == listed.contains(name)
    }
  })
}

test "the key help has Ctrl-R, and still takes one row" with scenarios {
  scenarios.run(main, autostart: false, () => {
    expect screen(start_typing()).contains("ctrl+f fix word  ctrl+r who  ctrl+s save  ctrl+q quit")
  })
}

test "the Re: line follows the typing, and is saved as it's shown" with scenarios {
  sample = case_of("Ms. Vale has claim number 44", [], samples.housing_people())
  scenarios.run(main, autostart: false, () => {
    write_file("vale/case.json", json.encode(sample))
    program = start()
    press(program, "\t", "Re: Ms. Vale, claim number 44 ")
    press(program, "7", "Re: Ms. Vale, claim number 447 ")
    press(program, ctrl('s'), "Saved three letters.")
    expect holds("agency.txt", "Re: Ms. Vale, claim number 447\n\nDear Housing Office,")
  })
}

fn saved_text(text: Str) -> Text { json.encode(case_of(text)) }

test "a case.json that was replaced meanwhile is kept, and the message names the copy"
    with scenarios {
  theirs = saved_text("Ms. Vale called. [[nobody: Check her rent.]]")
  scenarios.run(main, autostart: false, () => {
    write_file("vale/case.json", saved_text("Ms. Vale called."))
    program = start()
    press(program, ctrl('s'), "Saved three letters.")
    write_file("vale/case.json", theirs)
    press(program, " Hi.", "not saved")
    press(program, ctrl('s'), "Saved three letters.")
    expect read_file("vale/case-old-1.json") == theirs
    expect screen(program).contains("What was there is kept as case-old-1.json.")
    expect holds("case.json", `"text":"Ms. Vale called. Hi."`)

    press(program, " Ho.", "not saved")
    press(program, ctrl('s'), "Saved three letters.")
    expect read_file("vale/case-old-2.json") is none and not screen(program).contains("kept")

    write_file("vale/case.json", `{`)
    program.type_text(" Bye.{ctrl('c')}")
    expect program.wait_for_exit(5s) == 130
    expect read_file("vale/case-old-2.json") == `{` and read_file("vale/case-old-1.json") == theirs
    expect program.terminal_output().contains("kept as case-old-2.json")
  })
}

type Event = save | other_case | same_case_respaced | damage(List<u8>) | removal

// The files case-old-1.json and on, up to the first that's missing.
fn case_copies() -> List<List<u8>> {
  var copies = List<List<u8>>()
  while scenarios.read_file_bytes("vale/case-old-{copies.size + 1}.json") is some(found) {
    copies.push(found)
  }

  copies
}

test "whatever happens to case.json, a save copies just what the window hasn't read" (
  events: [Event; 4],
  is_new: Bool,
  quits: Bool,
) with scenarios {
  scenarios.run(main, autostart: false, () => {
    if not is_new { write_file("vale/case.json", " {saved_text("Hi")}\n") }
    var own = scenarios.read_file_bytes("vale/case.json"), expected = List<List<u8>>()
    program = start()
    if is_new { press(program, driver.escape, "fix word") }
    for step in 0..=events.size {
      found = scenarios.read_file_bytes("vale/case.json")
      match events.get(step) else Event.save {
        :other_case => write_file("vale/case.json", saved_text("Note {step}."))
        :same_case_respaced => write_file("vale/case.json", concat([found else [], " "]))
        :damage(bytes) => write_file("vale/case.json", bytes)
        :removal => if found is not none { scenarios.remove_file("vale/case.json") }
        :save => {
          if found is some(bytes) and found != own { expected.push(bytes) }
          press(program, "{step}", "not saved")
          if step < events.size {
            press(program, ctrl('s'), "Saved")
          } else {
            program.type_text(ctrl(if quits { 'q' } else { 'c' }))
            expect program.wait_for_exit(5s) == if quits { 0 } else { 130 }
          }

          expect case_copies() == expected and holds("case.json", "{step}\"")
          own = scenarios.read_file_bytes("vale/case.json")
        }
      }
    }
  })
}

test "a save that fails after its copy names it, and the next makes no other" with scenarios {
  scenarios.run(main, autostart: false, () => {
    program = start_typing()
    write_file("vale/case.json", "theirs")
    scenarios.main_host().edit_disk(disk => disk.denied = ["vale/agency.txt"])
    press(program, ctrl('s'), "Not saved:")
    expect screen(program).contains("case-old-1.json")
    scenarios.main_host().edit_disk(disk => disk.denied = [])
    press(program, ctrl('s'), "Saved three letters. What was there is kept as case-old-1.json.")
    expect case_copies() == [copy "theirs".bytes]
  })
}

// No program can look at a file and replace it in one step, so a few operations are left open.
test "a sync during a save is kept, unless it comes between the last look and the rename"
    with scenarios {
  scenarios.run(main, autostart: false, () => {
    var lost = List<Int>(), operation = 1
    program = start_typing()
    loop {
      for number in 1..=case_copies().size { scenarios.remove_file("vale/case-old-{number}.json") }
      write_file("vale/case.json", "first")
      press(program, "!", "not saved")
      (_, is_before_rename) = sim.pause_at_file_operation(
        operation,
        1m,
        () => press(program, ctrl('s'), "Saved"),
        _ => {
          is_unchanged = holds("case.json", "first")
          write_file("vale/case.json", "second")
          is_unchanged
        },
      )

      if is_before_rename != true { break }
      if not case_copies().has(copy "second".bytes) { lost.push(operation) }
      operation += 1
    }

    expect operation > 10 and lost.all(each => each >= operation - 5)
  })
}

test "notes can be pasted first, and the people filled in afterward" with scenarios {
  text = "Ms. Vale has no heat. She called twice, and her son is ill."
  retold = "You have no heat. You called twice, and your son is ill."
  scenarios.run(main, autostart: false, () => {
    var program = start()
    press(program, driver.escape, "fix word")
    press(program, "\x1b[200~{text}\x1b[201~", "not saved")
    press(program, "{ctrl('p')}\r{ctrl('u')}Ms. Vale\rshe\r", "Ms. Vale (she/her)")
    for _ in 0..2 {
      press(program, ctrl('s'), "Saved three letters.")
      program.type_text(ctrl('q'))
      expect program.wait_for_exit(5s) == 0
      expect holds("constituent.txt", "\n{retold}\n")
      expect holds("agency.txt", "\n{text}\n") and holds("legislator.txt", "\n{text}\n")
      program = start()
    }
  })
}

test "the example in README.md gives the letters that it shows" with scenarios {
  scenarios.run(main, autostart: false, () => {
    program = start()
    press(program, "\r{ctrl('u')}Ms. Vale\rshe\r", "Ms. Vale (she/her)")
    press(program, "{down}\r{ctrl('u')}the Housing Office\r\r", "the Housing Office (it/its)")
    press(program, "{down}\r{ctrl('u')}Senator Ortiz\rshe\r", "Senator Ortiz (she/her)")
    press(program, "sJo Park\r", "Jo Park")
    press(program, driver.escape, "fix word")
    sent = "Ms. Vale has sent her form to the Housing Office."
    press(program, "{sent} Ms. Vale met Senator Ortiz, and she wants an answer.", "DRAFT")
    press(program, ctrl('a'), "1  Ms. Vale")
    press(program, "1", "no questions left")
    program.type_text(ctrl('q'))
    expect program.wait_for_exit(5s) == 0

    end = "\n\nSincerely,\nJo Park\n"
    expect read_file("vale/constituent.txt")
      == "Dear Ms. Vale,\n\nYou have sent your form to the Housing Office. You met Senator Ortiz, and you want an answer.{end}"
    expect read_file("vale/agency.txt")
      == "Re: Ms. Vale\n\nDear Housing Office,\n\nMs. Vale has sent her form to you. Ms. Vale met Senator Ortiz, and Ms. Vale wants an answer.{end}"
    expect read_file("vale/legislator.txt")
      == "Re: Ms. Vale\n\nDear Senator Ortiz,\n\n{sent} Ms. Vale met you, and she wants an answer.{end}"
  })
}
