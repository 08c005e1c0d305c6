import file_details
import system { FakeDisk, FakeEnv, FakeLog, FakeStdin, FakeStdout, FsError }
import server/scenarios {
  CommandResult, HostProcess, becomes_true, check_all_or_nothing, read_file, run_command,
  start_command, write_file,
}

// What the shop prints in answer to these commands, after its first prompt.
fn session(commands: [Str]) -> List<Text> {
  var stdout = FakeStdout.new()
  var input = FakeStdin.new(commands.join("\n"))
  code = with Stdin = edit input,
      Console = edit stdout,
      Log = FakeLog.new(),
      Env = FakeEnv.new(),
      Fs, Disk, FileInfo, FileControl = FakeDisk.new() {
    main()
  }

  expect code == 0
  stdout.out.utf8_lossy().lines()[2..].map(line => "{line.trim()}")
}

test "an order gets the address that was picked" {
  expect session(["checkout", "address", "pick Oslo", "pay"]) == [
    "entered Checkout",
    "Checkout (for pickup)",
    "entered Address",
    "Checkout > Address",
    "left Address",
    "Checkout (to Oslo)",
    "entered Receipt",
    "left Checkout",
    "your order goes to Oslo",
    "Catalog > Receipt",
  ]
}

test "closing the checkout asks first" {
  expect session(["checkout", "close", "back", "no", "tab 1", "close", "yes"]) == [
    "entered Checkout",
    "Checkout (for pickup)",
    "Leave Checkout? yes or no",
    "Leave Checkout? yes or no",
    "Checkout (for pickup)",
    "a tab can't be selected while a flow is open",
    "Checkout (for pickup)",
    "Leave Checkout? yes or no",
    "left Checkout",
    "canceled",
    "Catalog",
  ]
}

test "asking for the checkout twice doesn't let an order be paid twice" {
  lines = session(["checkout", "checkout", "pay", "back", "pay"])
  expect lines.count(line => line.starts_with("your order")) == 1
}

test "a command that's impossible or unknown gets one line, and then the prompt again"
    with scenarios {
  scenarios.run(main, autostart: false, () => {
    said = [help, "  there is no tab 5", "  a tab's first screen can't be closed", help]
    expect run_command("", input: "tab 5\nback\nfoo\n")
      == CommandResult { stdout: said.map(line => "{line}\nCatalog\n").join("") }
  })
}

table Command | line: Str {
  view        | "view kettle"
  catalog     | "tab 0"
  account     | "tab 1"
  checkout    | "checkout"
  address     | "address"
  pick        | "pick Oslo"
  move        | "address\npick Bergen"
  pay         | "pay"
  back        | "back"
  close       | "close"
  yes         | "yes"
  no          | "no"
}

// The order that paying at this prompt should announce, if it's the checkout's.
fn promised_by(prompt: Str) -> List<Text> {
  if prompt == "Checkout (for pickup)" { return ["your order goes to the shop, for pickup"] }
  town = prompt.strip_prefix("Checkout (to ")?.strip_suffix(")") else return []
  ["your order goes to {town}"]
}

test "just paying at the checkout places an order, which goes where the prompt said" (
  commands: List<Command>,
) {
  // Each command's answer ends with a prompt, which says where the next command is typed.
  var prompt: Text = "Catalog", shown = 0
  for done, command in commands {
    lines = session(commands[..=done].map(typed => typed.line))
    orders: List<Text> = if command is :pay { promised_by(prompt) } else { [] }
    expect lines[shown..].filter(line => line.starts_with("your order")) == orders

    prompt = lines[lines.size - 1]
    shown = lines.size
    if not orders.is_empty() {
      expect prompt == "Catalog > Receipt" or prompt == "Account > Receipt"
    }
  }
}

// What a run on the file "shop.json" prints, from its first prompt on.
fn resumed(commands: [Str]) -> List<Text> {
  result = run_command("shop.json", input: commands.join("\n"))
  expect result.exit_code == 0 and result.stderr == ""
  result.stdout.lines()[1..].map(line => "{line.trim()}")
}

test "a run resumes where the last one stopped, address included" with scenarios {
  scenarios.run(main, autostart: false, () => {
    question = "Leave Checkout? yes or no"
    expect resumed(["checkout", "address", "pick Oslo", "close"]).last() == question
    expect resumed(["no", "pay"]) == [
      question,
      "Checkout (to Oslo)",
      "entered Receipt",
      "left Checkout",
      "your order goes to Oslo",
      "Catalog > Receipt",
    ]

    expect resumed([]) == ["Catalog > Receipt"]
  })
}

test "a file that can't be restored stops the shop, and is left alone" with scenarios {
  (contents, reason) = each(
    ("junk", "must be JSON"),
    ("", "is empty"),
    (`{"navigator":"[]"}`, "this isn't a save"),
    (`{"navigator":"{\"navstack_version\":2}"}`, "the save has version 2"),
  )

  scenarios.run(main, autostart: false, () => {
    write_file("shop.json", contents)
    result = run_command("shop.json", input: "checkout\n")
    expect result.exit_code == 1 and result.stdout == ""
    expect result.stderr.starts_with("can't resume") and result.stderr.contains(reason)
    expect read_file("shop.json") == contents
  })
}

test "a folder can't be resumed from, and its name is quoted unless it's one word" with scenarios {
  (folder, message) = each(
    ("folder", `can't resume from folder: "folder": it's a folder`),
    ("my shop", `can't resume from "my shop": "my shop": it's a folder`),
  )

  scenarios.run(main, autostart: false, () => {
    write_file("{folder}/inside", "")
    expect run_command("'{folder}'") == CommandResult { exit_code: 1, stderr: "{message}\n" }
  })
}

test "a kill, a power loss or a failing disk leaves the old file or the new" with scenarios {
  scenarios.run(main, autostart: false, () => {
    _ = resumed(["checkout", "address", "pick Oslo"])
    check_all_or_nothing("shop.json", input: "pay\n", reads: ["shop.json"])
  })
}

test "an order that can't be saved isn't announced" with scenarios {
  scenarios.run(main, autostart: false, () => {
    _ = resumed(["checkout"])
    scenarios.main_host().edit_disk(disk => disk.free_bytes = 0)
    result = run_command("shop.json", input: "pay\n")
    expect result.exit_code == 1 and not result.stdout.contains("your order")
    expect resumed([]) == ["Checkout (for pickup)"]
  })
}

test "the shop takes one file at most" with scenarios {
  scenarios.run(main, autostart: false, () => {
    expect run_command("a b") == CommandResult { exit_code: 2, stderr: "usage: shop [FILE]\n" }
  })
}

// Starts a run with its input left open, and waits for it to show a prompt or to stop.
fn started(file: Str) -> HostProcess {
  run = start_command(file)
  expect becomes_true(5s, () => run.stdout().lines().size == 2 or run.exit_code() is not none)
  run
}

// Types a command, and waits for its answer.
fn enter(run: HostProcess, command: Str) {
  shown = run.stdout().size
  run.type_text("{command}\n")
  expect becomes_true(5s, () => run.stdout().size > shown)
}

fn kill(run: HostProcess) {
  run.signal(:kill)
  expect run.wait_for_exit(5s) is not none
}

test "a second run can't pay for the checkout that another has open" with scenarios {
  scenarios.run(main, autostart: false, () => {
    _ = resumed(["checkout"])
    first = started("shop.json")
    before = read_file("shop.json")
    expect run_command("shop.json", input: "pay\n")
      == CommandResult { exit_code: 1, stderr: "shop.json is in use by another run\n" }
    expect read_file("shop.json") == before

    for other in ["other.json", ""] {
      result = run_command(other, input: "checkout\npay\n")
      expect result.exit_code == 0 and result.stdout.count("your order") == 1
    }

    enter(first, "pay")
    kill(first)
    expect first.stdout().count("your order") == 1
    expect resumed(["pay"]) == ["Catalog > Receipt", help, "Catalog > Receipt"]
  })
}

test "the name of a file that's in use is escaped, but never quoted" with scenarios {
  (file, shown) = each(("my shop", "my shop"), ("a\nb", `a\x0ab`))

  scenarios.run(main, autostart: false, () => {
    first = started("'{file}'")
    expect run_command("'{file}'")
      == CommandResult { exit_code: 1, stderr: "{shown} is in use by another run\n" }
    kill(first)
  })
}

// The names that a run may be given, and which file each one means.
table Name | argument: Str      | file: Str {
  plain    | "shop.json"        | "shop.json"
  dotted   | "./shop.json"      | "shop.json"
  indirect | "sub/../shop.json" | "shop.json"
  linked   | "sub/link.json"    | "shop.json"
  neighbor | "shop.json.lock"   | "shop.json.lock"
  namesake | "sub/shop.json"    | "sub/shop.json"
}

type Event = start(Name) | pay(Name) | end(Name) | kill(Name)

test "a file has one run at a time, and its checkout one order" (events: List<Event>)
    with scenarios {
  scenarios.run(main, autostart: false, () => {
    scenarios.main_host().run_function(() => {
      io.make_folders("sub")
      file_details.make_symlink("../shop.json", "sub/link.json")
    })

    for file in ["shop.json", "shop.json.lock", "sub/shop.json"] {
      expect run_command(file, input: "checkout\n").exit_code == 0
    }

    var running = Map<Text, HostProcess>(), paid = Set<Text>()
    for event in events {
      match event {
        :start(name) if running.has(name.file) => {
          before = read_file(name.file)
          expect run_command(name.argument, input: "pay\n")
            == CommandResult { exit_code: 1, stderr: "{name.argument} is in use by another run\n" }
          expect before is not none and read_file(name.file) == before
        }
        :start(name) => {
          run = started(name.argument)
          expect run.exit_code() is none
          running[name.file] = run
        }
        :pay(name) => {
          run = running.get(name.file) else continue
          orders = run.stdout().count("your order")
          enter(run, "pay")
          is_first = paid.add(name.file)
          expect run.stdout().count("your order") == orders + if is_first { 1 } else { 0 }
        }
        :end(name) => {
          run = running.swap_remove(name.file) else continue
          run.close_input()
          expect run.wait_for_exit(5s) == 0
        }
        :kill(name) => kill(running.swap_remove(name.file) else continue)
      }
    }
  })
}

// The prompts among these lines. Nothing else that the shop prints begins with a capital.
fn prompts(lines: [Text]) -> List<Text> { lines.filter(line => line[0] is 'A'..='Z') }

test "a new checkout shows the address that an abandoned one left" {
  lines = session(["checkout", "address", "pick Oslo", "close", "yes", "checkout", "pay"])
  expect prompts(lines) == [
    "Checkout (for pickup)",
    "Checkout > Address",
    "Checkout (to Oslo)",
    "Leave Checkout? yes or no",
    "Catalog",
    "Checkout (to Oslo)",
    "Catalog > Receipt",
  ]

  expect lines.filter(line => line.starts_with("your order")) == ["your order goes to Oslo"]
}

test "a resumed checkout shows its address, which can be changed" with scenarios {
  scenarios.run(main, autostart: false, () => {
    _ = resumed(["checkout", "address", "pick Oslo"])
    lines = resumed(["address", "pick Bergen", "pay"])
    expect prompts(lines)
      == ["Checkout (to Oslo)", "Checkout > Address", "Checkout (to Bergen)", "Catalog > Receipt"]
    expect lines.has("your order goes to Bergen")
  })
}

test "a file in a missing folder stops the shop with one line" with scenarios {
  scenarios.run(main, autostart: false, () => {
    expect run_command("nowhere/shop.json", input: "view a\n") == CommandResult {
      exit_code: 1,
      stderr: "can't save to \"nowhere/shop.json\": no such file or folder\n",
    }
  })
}

// What may keep the shop from saving, and the reason that it should give. The first two meet the
// lock, and the others meet the save.
table Obstacle     | reason: FsError {
  folder_is_a_file | :not_folder
  read_only_folder | :denied
  read_only_file   | :denied
  full_disk        | :full
  failing_disk     | :other
}

test "whatever stops a save, one line names the file and says why" with scenarios {
  obstacle = each(Obstacle.all)
  (file, shown) = each(("sub/shop.json", `"sub/shop.json"`), ("sub/a\nb", `"sub/a\x0ab"`))

  scenarios.run(main, autostart: false, () => {
    host = scenarios.main_host()
    if obstacle is :folder_is_a_file {
      write_file("sub", "")
    } else {
      write_file(file, json.encode(SavedShop {
        navigator: Shop.new().navigator.save(),
        address: none,
      }))
    }

    match obstacle {
      :folder_is_a_file => {}
      :read_only_folder => host.run_function(() => file_details.chmod("sub", 0o555))
      :read_only_file => host.run_function(() => file_details.chmod(system.any_path(file), 0o444))
      :full_disk => host.edit_disk(disk => disk.free_bytes = 0)
      :failing_disk => host.edit_disk(disk => disk.failing_syncs = 1)
    }

    result = run_command("'{file}'", input: "view a\nview b\n")
    expect result.exit_code == 1 and not result.stdout.contains("Product")
    expect result.stderr == "can't save to {shown}: {obstacle.reason}\n"
  })
}
