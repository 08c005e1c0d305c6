import file_details
import system { FakeDisk, FakeEnv, FakeLog, FakeStdin, FakeStdout }
import server/scenarios {
  CommandResult, HostProcess, becomes_true, check_all_or_nothing, read_file, run_command,
  start_command, write_file,
}

// Ways to run the shop, and to read what it printed.

// What the shop prints in answer to these commands, after its first prompt.
fn session(commands: [Str]) -> List<Text> {
  var stdout = FakeStdout.new()
  var input = FakeStdin.new(commands.join("\n"))
  code = with Stdin = edit input,
      Console = edit stdout,
      Log = FakeLog.new(),
      Env = FakeEnv.new(),
      Fs, Disk, FileInfo, FileControl = FakeDisk.new() {
    main()
  }

  expect code == 0
  lines_of(stdout.out.utf8_lossy())[2..]
}

// Runs a scene on a simulated machine, where the shop is a command that the scene can start.
fn on_machine(scene: fn()) { scenarios.run(main, autostart: false, scene) }

// What a run on the file "shop.json" prints, from its first prompt on.
fn resumed(commands: [Str]) -> List<Text> {
  result = run_command("shop.json", input: commands.join("\n"))
  expect result.exit_code == 0 and result.stderr == ""
  lines_of(result.stdout)[1..]
}

// Starts a run with its input left open, and waits for it to show a prompt or to stop.
fn started(file: Str) -> HostProcess {
  run = start_command(file)
  expect becomes_true(5s, () => run.stdout().lines().size == 2 or run.exit_code() is not none)
  run
}

// Types a command, and waits for its answer.
fn enter(run: HostProcess, command: Str) {
  shown = run.stdout().size
  run.type_text("{command}\n")
  expect becomes_true(5s, () => run.stdout().size > shown)
}

fn kill(run: HostProcess) {
  run.signal(:kill)
  expect run.wait_for_exit(5s) is not none
}

// Output as the tests compare it, without the indents.
fn lines_of(output: Str) -> List<Text> { output.lines().map(line => "{line.trim()}") }

// The prompts among these lines. Nothing else that the shop prints begins with a capital.
fn prompts(lines: [Text]) -> List<Text> { lines.filter(line => line[0] is 'A'..='Z') }

// The orders that these lines announce.
fn orders(lines: [Text]) -> List<Text> { lines.filter(line => line.contains("your order")) }

// Commands and arguments.

test "an order gets the address that was picked" {
  expect session(["checkout", "address", "pick Oslo", "pay"]) == [
    "entered Checkout",
    "Checkout (for pickup)",
    "entered Address",
    "Checkout > Address",
    "left Address",
    "Checkout (to Oslo)",
    "entered Receipt",
    "left Checkout",
    "your order goes to Oslo",
    "Catalog > Receipt",
  ]
}

test "closing the checkout asks first" {
  expect session(["checkout", "close", "back", "no", "tab 1", "close", "yes"]) == [
    "entered Checkout",
    "Checkout (for pickup)",
    "Leave Checkout? yes or no",
    "Leave Checkout? yes or no",
    "Checkout (for pickup)",
    "a tab can't be selected while a flow is open",
    "Checkout (for pickup)",
    "Leave Checkout? yes or no",
    "left Checkout",
    "canceled",
    "Catalog",
  ]
}

test "asking for the checkout twice doesn't let an order be paid twice" {
  lines = session(["checkout", "checkout", "pay", "back", "pay"])
  expect orders(lines).size == 1
}

test "a command that's impossible or unknown gets one line, and then the prompt again"
    with scenarios {
  on_machine(() => {
    said = [help, "  there is no tab 5", "  a tab's first screen can't be closed", help]
    expect run_command("", input: "tab 5\nback\nfoo\n")
      == CommandResult { stdout: said.map(line => "{line}\nCatalog\n").join("") }
  })
}

test "the shop takes one file at most" with scenarios {
  on_machine(() => {
    expect run_command("a b") == CommandResult { exit_code: 2, stderr: "usage: shop [FILE]\n" }
  })
}

// The checkout's prompt, which says where the order will go.

test "a new checkout shows the address that an abandoned one left" {
  lines = session(["checkout", "address", "pick Oslo", "close", "yes", "checkout", "pay"])
  expect prompts(lines) == [
    "Checkout (for pickup)",
    "Checkout > Address",
    "Checkout (to Oslo)",
    "Leave Checkout? yes or no",
    "Catalog",
    "Checkout (to Oslo)",
    "Catalog > Receipt",
  ]

  expect orders(lines) == ["your order goes to Oslo"]
}

test "a resumed checkout shows its address, which can be changed" with scenarios {
  on_machine(() => {
    _ = resumed(["checkout", "address", "pick Oslo"])
    lines = resumed(["address", "pick Bergen", "pay"])
    expect prompts(lines)
      == ["Checkout (to Oslo)", "Checkout > Address", "Checkout (to Bergen)", "Catalog > Receipt"]
    expect orders(lines) == ["your order goes to Bergen"]
  })
}

table Command | line: Str {
  view        | "view kettle"
  catalog     | "tab 0"
  account     | "tab 1"
  checkout    | "checkout"
  address     | "address"
  pick        | "pick Oslo"
  move        | "address\npick Bergen"
  pay         | "pay"
  back        | "back"
  close       | "close"
  yes         | "yes"
  no          | "no"
}

// The order that paying at this prompt should announce, if it's the checkout's.
fn promised_by(prompt: Str) -> List<Text> {
  if prompt == "Checkout (for pickup)" { return ["your order goes to the shop, for pickup"] }
  town = prompt.strip_prefix("Checkout (to ")?.strip_suffix(")") else return []
  ["your order goes to {town}"]
}

test "just paying at the checkout places an order, which goes where the prompt said" (
  commands: List<Command>,
) {
  // Each command's answer ends with a prompt, which says where the next command is typed.
  var prompt: Text = "Catalog", shown = 0
  for done, command in commands {
    lines = session(commands[..=done].map(typed => typed.line))
    promised: List<Text> = if command is :pay { promised_by(prompt) } else { [] }
    expect orders(lines[shown..]) == promised

    prompt = lines[lines.size - 1]
    shown = lines.size
    if not promised.is_empty() {
      expect prompt == "Catalog > Receipt" or prompt == "Account > Receipt"
    }
  }
}

// Resuming from a file.

test "a run resumes where the last one stopped, address included" with scenarios {
  on_machine(() => {
    question = "Leave Checkout? yes or no"
    expect resumed(["checkout", "address", "pick Oslo", "close"]).last() == question
    expect resumed(["no", "pay"]) == [
      question,
      "Checkout (to Oslo)",
      "entered Receipt",
      "left Checkout",
      "your order goes to Oslo",
      "Catalog > Receipt",
    ]

    expect resumed([]) == ["Catalog > Receipt"]
  })
}

test "a file that can't be restored stops the shop, and is left alone" with scenarios {
  (contents, reason) = each(
    ("junk", "must be JSON"),
    ("", "is empty"),
    (`{"navigator":"[]"}`, "this isn't a save"),
    (`{"navigator":"{\"navstack_version\":2}"}`, "the save has version 2"),
  )

  on_machine(() => {
    write_file("shop.json", contents)
    result = run_command("shop.json", input: "checkout\n")
    expect result.exit_code == 1 and result.stdout == ""
    expect result.stderr.starts_with("can't resume") and result.stderr.contains(reason)
    expect read_file("shop.json") == contents
  })
}

test "a folder can't be resumed from, and its name is quoted unless it's one word" with scenarios {
  (folder, message) = each(
    ("folder", `can't resume from folder: "folder": it's a folder`),
    ("my shop", `can't resume from "my shop": "my shop": it's a folder`),
  )

  on_machine(() => {
    write_file("{folder}/inside", "")
    expect run_command("'{folder}'") == CommandResult { exit_code: 1, stderr: "{message}\n" }
  })
}

// Saves that fail or are cut short.

test "a kill, a power loss or a failing disk leaves the old file or the new" with scenarios {
  on_machine(() => {
    _ = resumed(["checkout", "address", "pick Oslo"])
    check_all_or_nothing("shop.json", input: "pay\n", reads: ["shop.json"])
  })
}

test "an order that can't be saved isn't announced" with scenarios {
  on_machine(() => {
    _ = resumed(["checkout"])
    scenarios.main_host().edit_disk(disk => disk.free_bytes = 0)
    result = run_command("shop.json", input: "pay\n")
    expect result.exit_code == 1 and orders(lines_of(result.stdout)).is_empty()
    expect resumed([]) == ["Checkout (for pickup)"]
  })
}

// What may keep the shop from saving, and the reason that it should give. One that keeps it from
// making its lock stops it before the first prompt.
table Obstacle     | stops_lock: Bool | reason: Str {
  missing_folder   | true             | "no such file or folder"
  folder_is_a_file | true             | "it isn't a folder"
  read_only_folder | true             | "access is denied"
  read_only_file   | false            | "access is denied"
  full_disk        | false            | "the disk is full"
  failing_disk     | false            | "the system reported an error"
}

test "whatever stops a save, one line names the file and says why" with scenarios {
  obstacle = each(Obstacle.all)
  (file, shown) = each(("sub/shop.json", `"sub/shop.json"`), ("sub/a\nb", `"sub/a\x0ab"`))

  on_machine(() => {
    if obstacle is not :missing_folder | :folder_is_a_file {
      write_file(file, json.encode(SavedShop {
        navigator: Shop.new().navigator.save(),
        address: none,
      }))
    }

    host = scenarios.main_host()
    match obstacle {
      :missing_folder => {}
      :folder_is_a_file => write_file("sub", "")
      :read_only_folder => host.run_function(() => file_details.chmod("sub", 0o555))
      :read_only_file => host.run_function(() => file_details.chmod(system.any_path(file), 0o444))
      :full_disk => host.edit_disk(disk => disk.free_bytes = 0)
      :failing_disk => host.edit_disk(disk => disk.failing_syncs = 1)
    }

    expect run_command("'{file}'", input: "view a\nview b\n") == CommandResult {
      exit_code: 1,
      stdout: if obstacle.stops_lock { "" } else { "{help}\nCatalog\n" },
      stderr: "can't save to {shown}: {obstacle.reason}\n",
    }
  })
}

// Several runs at once.

test "a second run can't pay for the checkout that another has open" with scenarios {
  on_machine(() => {
    _ = resumed(["checkout"])
    first = started("shop.json")
    before = read_file("shop.json")
    expect run_command("shop.json", input: "pay\n")
      == CommandResult { exit_code: 1, stderr: "shop.json is in use by another run\n" }
    expect read_file("shop.json") == before

    for other in ["other.json", ""] {
      result = run_command(other, input: "checkout\npay\n")
      expect result.exit_code == 0 and orders(lines_of(result.stdout)).size == 1
    }

    enter(first, "pay")
    kill(first)
    expect orders(lines_of(first.stdout())).size == 1
    expect resumed(["pay"]) == ["Catalog > Receipt", help, "Catalog > Receipt"]
  })
}

test "the name of a file that's in use is escaped, but never quoted" with scenarios {
  (file, shown) = each(("my shop", "my shop"), ("a\nb", `a\x0ab`))

  on_machine(() => {
    first = started("'{file}'")
    expect run_command("'{file}'")
      == CommandResult { exit_code: 1, stderr: "{shown} is in use by another run\n" }
    kill(first)
  })
}

// The names that a run may be given, and which file each one means.
table Name | argument: Str      | file: Str {
  plain    | "shop.json"        | "shop.json"
  dotted   | "./shop.json"      | "shop.json"
  indirect | "sub/../shop.json" | "shop.json"
  linked   | "sub/link.json"    | "shop.json"
  neighbor | "shop.json.lock"   | "shop.json.lock"
  namesake | "sub/shop.json"    | "sub/shop.json"
}

type Event = start(Name) | pay(Name) | end(Name) | kill(Name)

test "a file has one run at a time, and its checkout one order" (events: List<Event>)
    with scenarios {
  on_machine(() => {
    scenarios.main_host().run_function(() => {
      io.make_folders("sub")
      file_details.make_symlink("../shop.json", "sub/link.json")
    })

    for file in ["shop.json", "shop.json.lock", "sub/shop.json"] {
      expect run_command(file, input: "checkout\n").exit_code == 0
    }

    var running = Map<Text, HostProcess>(), paid = Set<Text>()
    for event in events {
      match event {
        :start(name) if running.has(name.file) => {
          before = read_file(name.file)
          expect run_command(name.argument, input: "pay\n")
            == CommandResult { exit_code: 1, stderr: "{name.argument} is in use by another run\n" }
          expect before is not none and read_file(name.file) == before
        }
        :start(name) => {
          run = started(name.argument)
          expect run.exit_code() is none
          running[name.file] = run
        }
        :pay(name) => {
          run = running.get(name.file) else continue
          earlier = orders(lines_of(run.stdout())).size
          enter(run, "pay")
          is_first = paid.add(name.file)
          expect orders(lines_of(run.stdout())).size == earlier + if is_first { 1 } else { 0 }
        }
        :end(name) => {
          run = running.swap_remove(name.file) else continue
          run.close_input()
          expect run.wait_for_exit(5s) == 0
        }
        :kill(name) => kill(running.swap_remove(name.file) else continue)
      }
    }
  })
}
