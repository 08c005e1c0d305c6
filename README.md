# navstack
This package keeps track of where someone is in an application, such as a shop with a checkout, or an installer with setup screens. It keeps a stack of screens for each tab, with modal flows above them. It draws nothing and calls nothing of yours. Each call tells you what happened as plain data, and you draw the result.

You bring two types: one for *destinations*, which say what a screen shows, and one for the *results* that screens return. A screen can be opened with a *ticket*, which is settled when the screen closes, with its result or a cancellation. It can also have a *guard*, as a form with unsaved changes would. A navigation that would close that screen waits until you answer yes or no.

## Using it
Add it to a program with `stet add DIR local/navstack`, where DIR is this folder. Then make a `Navigator`, and give `navigate` a list of steps. They happen all together or not at all.

```stet
import local/navstack { Navigator, to }

type Page = catalog | account | checkout | address
type Reply = town(Text) | paid

fn main() {
  var app = Navigator<Page, Reply>.new([:catalog, :account])  // A tab for each root.
  _ = app.navigate([:present(to(:checkout, is_guarded: true))])

  // Open a screen for its result, and later finish it.
  opened = app.navigate([:push(to(:address, wants_result: true))])
  ticket = opened.ticket() else panic("no guard is in the way of a push")
  finished = app.navigate([:finish(ticket, :town("Oslo"))])
  if finished.outcome(ticket) is some(:returned(:town(name))) { Console.print("Ship to {name}") }

  // These two steps are one navigation. Neither happens until the checkout agrees.
  var report = app.navigate([:dismiss_all, :select_tab(1)])
  while report.status is :waiting(question) {
    Console.print("Leave {question.screen.destination.name}?")
    report = app.answer(question.id, :yes)  // This can come at any later time.
  }

  for screen in report.left { Console.print("Left {screen.destination.name}") }
  Console.print("Now on {app.current().destination.name}")
}
```

Put that in src/main.stet, and `stet run` prints:

```text
Ship to Oslo
Leave checkout?
Left checkout
Now on account
```

Both `navigate` and `answer` return a report of the screens that entered and left, and the tickets that were settled. Pass every report to one function of yours, since any of them can settle a ticket.

## Trying the demo
demo/main.stet is a shop in the terminal that's written that way. It reads a command on each line. In this run, from this folder, a customer picks an address, starts to close the checkout, says no when its guard asks, and pays.

```sh
printf '%s\n' checkout address 'pick Oslo' close no pay | stet run demo/main.stet
```

The indented lines say what happened, and each command's answer ends with the next prompt.

```text
commands: view NAME, tab 0, tab 1, checkout, address, pick TOWN, pay, back, close, yes, no
Catalog
  entered Checkout
Checkout (for pickup)
  entered Address
Checkout > Address
  left Address
Checkout (to Oslo)
Leave Checkout? yes or no
Checkout (to Oslo)
  entered Receipt
  left Checkout
  your order goes to Oslo
Catalog > Receipt
```

## What's proved, and what's only tested
The rules in bold are proved, with the limits that are given beside them. They're about one navigator, so they don't cover an id or a ticket from another navigator, or one that was given out after the save that you restored (see [Limits](#limits)). The proofs are checked for the types that are used here, such as Text destinations with Int results, and not for all types at once.

**A navigation happens wholly or not at all.** One that fails, waits or is refused leaves every stack and ticket as it was. One that's done has opened and closed just what its steps asked for, in order, whatever calls came while it waited. Unless another is waiting, a navigation fails only if a step is impossible, and then with the first such step's problem.

What a step asks for, and when it's impossible, is defined in meaning.stet. That this file matches the [table of steps](#calls) is only tested, by examples and against a slow model that was written separately.

**Each ticket is settled once.** A screen gets a ticket exactly if it was opened with `wants_result`. The ticket is issued once, and stays on that screen until the call that removes the screen settles it. The results that are delivered are exactly those that the `:finish` steps gave, each to the ticket that it named.

**A guarded screen only leaves if it said yes during that same navigation.** The exception is a screen that one navigation both opens and closes, which is never asked. A screen starts with a guard exactly if it was opened with `is_guarded`, and only `set_guard` changes that while it's open. Each new question is about the first guarded screen that would leave and has yet to agree. A late or repeated answer changes nothing.

**Reports are true.** The screens in `entered` and `left` are exactly those that the call opened and closed, and no id is used twice. A screen keeps its ticket and its place until it's in `left`, where it has its latest destination. `ticket()` gives the last ticket that the call issued, and `outcome()` gives what `settled` holds for a ticket.

**An update changes one screen's destination, and nothing else.** Only `set_destination` changes a destination, and it leaves every other screen, id, ticket and guard alone. A waiting navigation keeps its steps, its question's id and its yeses, and its question shows the screen as it now is. The update lasts whether that navigation is then done or refused. `set_destination` and `set_guard` fail only for a screen that isn't open, and then change nothing.

**There's always a screen to show.** No tab or flow is ever empty, and `current()` is the top of the last flow, or else of the selected tab.

**A step does nothing that would surprise the user.** A `:push` or `:present` followed by `:back` in one navigation loses nothing and asks nobody. A step changes a hidden tab only if it's `:reset`, or names one of that tab's screens or tickets. `:back_to` ends on the screen that it names.

**The calls don't crash.** `navigate`, `answer`, `set_guard` and `set_destination` always end. Those calls, `new`, and the calls that read a navigator or a report never panic, except at the limit of 2^56 screens or questions. Running out of memory isn't covered.

**A restored navigator keeps all of these rules.** `restore` checks the state on every call, and those checks are proved to be enough. No other rule relies on a check at run time. A navigation that it leaves waiting will do just what its saved steps ask for, but it takes the save's word for which screens have said yes, and whose turn it is to be asked. With Text destinations and Int results, `restore` always ends, and no text makes it panic.

**Restoring loses nothing, if the text reads back as it was written.** The state that any navigator saves passes those checks, and gives the same screens, ids, tickets, guards, counts and waiting navigation. The text itself is only tested: that `save` writes it without a panic, that `restore` accepts its version and reads it back the same, and that it leaves out old destinations, delivered results and refused navigations. No proof covers reading or writing your own types as JSON.

These things are only tested too:
- A command, a server, a web page or a library that uses the package can be released.
- The messages of a Problem, the defaults of `to`'s options, the JSON of an id, and which RestoreProblem a text gets are checked by examples.
- The demo's messages, its lock and its orders are tested. All that's proved of the demo is that it catches every failure, such as a failed save, and that doesn't cover panics.

## Reference
### Calls
| Call | What it does |
|-|-|
| `Navigator<D, R>.new(roots)` | Starts with a tab for each root, and tab 0 selected. |
| `navigate(steps)` | Takes the steps in order, as one navigation, and returns a Report. If a step is impossible, or another navigation is waiting, it fails with a Problem and changes nothing. |
| `answer(question_id, :yes)` or `:no` | Answers a guard, and returns a Report. |
| `set_guard(screen_id, is_guarded)` | Turns an open screen's guard on or off. |
| `set_destination(screen_id, destination)` | Updates an open screen's destination in place, or fails with `:not_open` and changes nothing. |
| `current()`, `stack()`, `tabs()`, `flows()`, `selected_tab()`, `question()`, `is_guarded(screen_id)` | Read the state, to draw it. |
| `save()` | Returns the whole state as JSON text. |
| `Navigator<D, R>.restore(text)` | Returns the navigator that was saved, or fails with a RestoreProblem. |

What `current()`, `stack()`, `tabs()`, `flows()` and `question()` give is borrowed from the navigator, so using it after a change doesn't compile. To keep it, copy it, as in `screen = copy app.current()`. An id needs no `copy`, and a Report has its own copies of its screens.

A Report has the lists `entered`, `left` and `settled`, which are empty unless its `status` is `:done`. The other statuses are `:waiting(question)`, `:refused` after a no, and `:ignored` after a late or repeated answer. A screen that one navigation both opens and closes is in `entered` and in `left`, so handle them in that order.

| Step | What it does | Fails with |
|-|-|-|
| `:push(to(d))` | Opens a screen above the current one. | |
| `:present(to(d))` | Starts a modal flow, which has its own stack. Flows can nest. | |
| `:replace(to(d))` | Swaps the current screen for another, even if it's a root. | |
| `:back` | Closes the current screen, and its flow if that was the only one. | `:at_root` |
| `:back_to(screen_id)` | Makes a screen current, by selecting its tab and closing what covers it. | `:not_open` |
| `:back_to_root` | Closes all but the first screen of the current stack. | |
| `:finish(ticket, result)` | Closes the ticket's screen and what covers it, and returns the result. A flow is finished by its first screen's ticket. | `:not_open`, `:at_root` |
| `:dismiss` | Closes the topmost flow. | `:no_flow` |
| `:dismiss_all` | Closes every flow, if there are any. | |
| `:select_tab(n)` | Shows another tab. Each keeps its stack. | `:no_such_tab`, `:flow_is_open` |
| `:reset(roots)` | Closes everything and starts again, as on signing out. | `:no_tabs` |

A screen that's removed in any way but by `:finish` with its own ticket has that ticket canceled.

### Updating a screen
Use `set_destination` when it's still the same screen and what it shows has changed, as when a search gets new words or a draft gets its number. Use `:replace` when the user leaves one screen for another.

| | `set_destination(id, d)` | `:replace(to(d))` |
|-|-|-|
| Works on | Any open screen, even a covered or hidden one | The current screen |
| Its id, ticket and guard | Are kept, and nobody is asked | Leave with it, so its guard is asked and its ticket is canceled |
| Report | None, since it isn't a step | One screen leaves, and one enters |
| While a navigation waits | Takes effect at once | Fails with `:busy` |

From then on, the new destination is in the stacks, in `question()`, in a report's `left` and in a save. A report or a copy that you kept from earlier still has the old one, so compare screens by their ids.

An update doesn't take back a yes. If it brings new work to a screen that has agreed to leave, turn that guard off and on, and the screen is asked again.

### Guards
- A guard is asked when its screen would be removed, even by `:finish`, and not when it's covered or its tab is hidden. To finish without asking the user, answer yes yourself when the question is about that screen. Don't turn its guard off for that, since it would stay off if the navigation failed or another guard said no.
- Guards are asked one at a time, from the top down. A single no drops the navigation, along with any result that it carried.
- A screen that one navigation both opens and closes isn't asked, since nobody saw it.
- While one navigation waits, another fails with `:busy`. To replace the one that's waiting, answer no first.
- A yes to the open question counts even if that guard went off and on since it was asked. If you'd rather ask again, answer no yourself.

### Saving and restoring
If your destinations and results can be written as JSON, you can save a navigator at any time, even while a navigation waits. Screen ids, tickets and question ids are JSON too, so you can keep them with your own data. The package touches no file.

```stet
import io
import json { Json }
import local/navstack { Navigator, Ticket, to }

type Page = welcome | disk
type Reply = chosen(Text)
data Progress { navigator: Text, choice: Ticket }

Page is Json { is_saved = true }
Reply is Json { is_saved = true }
Progress is Json { is_saved = true }

fn main() {
  var app = Navigator<Page, Reply>.new([:welcome])
  opened = app.navigate([:push(to(:disk, wants_result: true, is_guarded: true))])
  choice = opened.ticket() else panic("no guard is in the way of a push")
  _ = app.navigate([:finish(choice, :chosen("sda"))])  // This waits for the guard.

  // One write holds the save and your own data, so that they always agree.
  io.save("progress.json", json.encode(Progress { navigator: app.save(), choice }))

  // After a reboot, the same question is open.
  progress = json.decode_saved<Progress>(io.read("progress.json"))
  var resumed = Navigator<Page, Reply>.restore(progress.navigator)
  question = resumed.question()?.id else panic("it was saved while it waited")
  report = resumed.answer(question, :yes)
  if report.outcome(progress.choice) is some(:returned(:chosen(disk))) {
    Console.print("Install on {disk}")
  }
}
```

That prints `Install on sda`. Restoring enters, leaves and settles nothing, so draw the screens from `tabs()`, `flows()` and `question()`. Stet counts your two types as saved ones, so run `stet accept` before a release (`stet doc SCHEMAS`). `save` fails with `TooDeep` if one of your values nests more than 256 levels deep.

A text that can't be restored is rejected whole, and `"{problem}"` says why.

| RestoreProblem | The text |
|-|-|
| `:not_a_save(reason)` | Isn't a save of these types. It may be cut off, or have a field that's unknown. |
| `:unknown_version(n)` | Is a save in another version of the format. |
| `:breaks_rules(reason)` | Holds a state that no navigator may be in, such as an empty flow, a repeated id or an impossible navigation. An edit that leaves a sound state is accepted. |

#### The form of a save
This is the example's save, with spaces added.

```json
{
  "navstack_version": 1,
  "tabs": [[{"id": 0, "destination": "welcome"}, {"id": 1, "destination": "disk", "ticket": 1}]],
  "flows": [],
  "selected_tab": 0,
  "guarded": [1],
  "next_screen": 2,
  "next_question": 1,
  "waiting": {"steps": [{"finish": [1, {"chosen": "sda"}]}], "question": 0, "about": 1, "agreed": []}
}
```

Each tab and flow lists its screens from the bottom up. `next_screen` and `next_question` are the next ids to give out. `waiting` is left out unless a navigation waits. It has that navigation's steps, the open question's id, the screen that it's about, and the screens whose yeses stand. A save holds no destination of a screen that has left, no result that was delivered, and nothing that a refused navigation carried.

### The demo's file
The demo resumes from a file if you give it one, as in `stet run demo/main.stet -- shop.json`. It remembers the last town that was picked, even for a checkout that was abandoned, so the checkout's prompt says where the order will go: "Checkout (to Oslo)", or "Checkout (for pickup)".

While one run is using a file, another says that it's in use and exits with 1. The lock is on an empty file beside it, `.shop-HASH.lock`, which stays afterward. Don't remove that during a run. Other paths to the file are recognized, and so are symbolic links. A hard link isn't, and nor is a name in another case on a disk that ignores case. A run on such a name, or on a copy, can repeat an order.

If it can't resume or can't save, it prints one line on standard error, which names the file and says why, and exits with 1. It stops before the first prompt if it can't make the lock, as in a folder that doesn't exist.

### Limits
A save is a copy, so restoring an older one settles tickets again and gives out later ids again. Store the save with your own data, after each call that changes the navigator.

Give an id or a ticket only to the navigator that it came from, or to one restored from it. Every navigator counts from zero, so another would take it for one of its own, and a late yes could close the wrong screen. To start again, as on signing out, use `:reset` and not a new navigator. A copy is a separate navigator too: it settles its own copy of each ticket, and one that's put back, as for undo, gives out the same ids again.

A navigator panics after 2^56 screens or questions, and only an edited save can start near that. Such a save is accepted, unless its waiting navigation wouldn't fit, so a later call can reach the panic.

A navigation copies the open screens, which took about 2 µs with 50 open and 0.2 ms with 5,000. If a destination is large, keep it in a `Frozen`. An answer, `set_guard`, `:back_to` and `:finish` each search the screens, so answering 5,000 guards in one navigation took 0.1 s in all, and 40,000 took 13 s. `set_destination` visits every open screen, which took up to 0.1 ms with 10,000 open and a navigation waiting.

With 10,000 screens open, saving and restoring each took a few milliseconds. Restoring plans a waiting navigation again, which took 0.1 s for one with 10,000 `:finish` steps.

## Working on the package
navstack.stet is the place to start, and its top says what kind of thing each other file holds. NOTES.md has the rules that must always hold. A change has to pass `stet prove --thorough`, and then `stet test --thorough --scripts`.

| Folder | What it holds |
|-|-|
| laws/ | The proved rules about sequences of calls, about restoring, and about what a step or an update must never do to the user. |
| proofs/ | The lemmas, and in found/ the proofs that Stet saved because they took a long search. |
| tests/ | The tests that `stet test` runs. They see only what a caller would. The demo's are in demo/main.tests. |
| test/ | The scripts that `stet test --scripts` also runs, which Stet looks for in a folder of this name. They time large navigators, release programs that use the package, and run this page's examples. |
| slow/ | Scripts that release more programs, and are too slow to run on each change. Run them by hand, from this folder, after changing a claim, a signature or a type in a save. |
| saved/ | The demo's saved types, as `stet accept` recorded them. |
