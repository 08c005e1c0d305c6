# navstack
Keeps track of where someone is in an application: a stack of screens for each tab, with modal flows above them. A screen can return a result through a ticket, and can have a guard that holds a navigation until you answer yes or no. You bring the types for destinations and results. The package draws nothing and calls nothing of yours: each call returns what was entered, left and settled, as plain data.

Add it to a program with `stet add DIR local/navstack`, where DIR is this folder.

```stet
import local/navstack { Navigator, to }

type Page = catalog | account | checkout | address
type Reply = town(Text) | paid

fn main() {
  var app = Navigator<Page, Reply>.new([:catalog, :account])  // A tab for each root.
  _ = app.navigate([:present(to(:checkout, is_guarded: true))])

  // Open a screen for its result, and later finish it.
  opened = app.navigate([:push(to(:address, wants_result: true))])
  ticket = opened.ticket() else panic("no guard is in the way of a push")
  finished = app.navigate([:finish(ticket, :town("Oslo"))])
  if finished.outcome(ticket) is some(:returned(:town(name))) { Console.print("Ship to {name}") }

  // These two steps are one navigation. Neither happens until the checkout agrees.
  var report = app.navigate([:dismiss_all, :select_tab(1)])
  while report.status is :waiting(question) {
    Console.print("Leave {question.screen.destination.name}?")
    report = app.answer(question.id, :yes)  // This can come at any later time.
  }

  for screen in report.left { Console.print("Left {screen.destination.name}") }
  Console.print("Now on {app.current().destination.name}")
}
```

Pass every report, from `navigate` and from `answer`, to one function of yours, since any of them can settle a ticket. demo/main.stet, a shop in the terminal, does that.

## Calls
| Call | What it does |
|-|-|
| `Navigator<D, R>.new(roots)` | Starts with a tab for each root, and tab 0 selected. |
| `navigate(steps)` | Takes the steps in order, as one navigation, and returns a Report. If a step is impossible, or another navigation is waiting, it fails with a Problem and changes nothing. |
| `answer(question_id, :yes)` or `:no` | Answers a guard, and returns a Report. |
| `set_guard(screen_id, is_guarded)` | Turns an open screen's guard on or off. |
| `set_destination(screen_id, destination)` | Updates an open screen's destination in place, or fails with `:not_open` and changes nothing. |
| `current()`, `stack()`, `tabs()`, `flows()`, `selected_tab()`, `question()`, `is_guarded(screen_id)` | Read the state, to draw it. |
| `save()` | Returns the whole state as JSON text. |
| `Navigator<D, R>.restore(text)` | Returns the navigator that was saved, or fails with a RestoreProblem. |

A Report has the lists `entered`, `left` and `settled`, which are empty unless its `status` is `:done`. The other statuses are `:waiting(question)`, `:refused` after a no, and `:ignored` after a late or repeated answer. A screen that one navigation both opens and closes is in `entered` and in `left`, so handle them in that order.

| Step | What it does | Fails with |
|-|-|-|
| `:push(to(d))` | Opens a screen above the current one. | |
| `:present(to(d))` | Starts a modal flow, which has its own stack. Flows can nest. | |
| `:replace(to(d))` | Swaps the current screen for another, even if it's a root. | |
| `:back` | Closes the current screen, and its flow if that was the only one. | `:at_root` |
| `:back_to(screen_id)` | Makes a screen current, by selecting its tab and closing what covers it. | `:not_open` |
| `:back_to_root` | Closes all but the first screen of the current stack. | |
| `:finish(ticket, result)` | Closes the ticket's screen and what covers it, and returns the result. A flow is finished by its first screen's ticket. | `:not_open`, `:at_root` |
| `:dismiss` | Closes the topmost flow. | `:no_flow` |
| `:dismiss_all` | Closes every flow, if there are any. | |
| `:select_tab(n)` | Shows another tab. Each keeps its stack. | `:no_such_tab`, `:flow_is_open` |
| `:reset(roots)` | Closes everything and starts again, as on signing out. | `:no_tabs` |

A screen that's removed in any way but by `:finish` with its own ticket has that ticket canceled.

## Updating a screen
Use `set_destination` when it's still the same screen and what it shows has changed, as when a search gets new words or a draft gets its number. Use `:replace` when the user leaves one screen for another.

| | `set_destination(id, d)` | `:replace(to(d))` |
|-|-|-|
| Works on | Any open screen, even a covered or hidden one | The current screen |
| Its id, ticket and guard | Are kept, and nobody is asked | Leave with it, so its guard is asked and its ticket is canceled |
| Report | None, since it isn't a step | One screen leaves, and one enters |
| While a navigation waits | Takes effect at once | Fails with `:busy` |

From then on, the new destination is in the stacks, in `question()`, in a report's `left` and in a save. A screen or a question that you were given earlier is a copy, so compare screens by their ids.

An update doesn't take back a yes. If it brings new work to a screen that has agreed to leave, turn that guard off and on, and the screen is asked again.

## Guards
- A guard is asked when its screen would be removed, even by `:finish`, and not when it's covered or its tab is hidden. To finish without asking the user, answer yes yourself when the question is about that screen. Don't turn its guard off for that, since it would stay off if the navigation failed or another guard said no.
- Guards are asked one at a time, from the top down. A single no drops the navigation, along with any result that it carried.
- While one navigation waits, another fails with `:busy`. To replace the one that's waiting, answer no first.
- A yes to the open question counts even if that guard went off and on since it was asked. If you'd rather ask again, answer no yourself.

## Saving and restoring
If your destinations and results can be written as JSON, you can save a navigator at any time, even while a navigation waits. Screen ids, tickets and question ids are JSON too, so you can keep them with your own data. The package touches no file.

```stet
import io
import json { Json }
import local/navstack { Navigator, Ticket, to }

type Page = welcome | disk
type Reply = chosen(Text)
data Progress { navigator: Text, choice: Ticket }

Page is Json { is_saved = true }
Reply is Json { is_saved = true }
Progress is Json { is_saved = true }

fn main() {
  var app = Navigator<Page, Reply>.new([:welcome])
  opened = app.navigate([:push(to(:disk, wants_result: true, is_guarded: true))])
  choice = opened.ticket() else panic("no guard is in the way of a push")
  _ = app.navigate([:finish(choice, :chosen("sda"))])  // This waits for the guard.

  // One write holds the save and your own data, so that they always agree.
  io.save("progress.json", json.encode(Progress { navigator: app.save(), choice }))

  // After a reboot, the same question is open.
  progress = json.decode_saved<Progress>(io.read("progress.json"))
  var resumed = Navigator<Page, Reply>.restore(progress.navigator)
  question = resumed.question()?.id else panic("it was saved while it waited")
  report = resumed.answer(question, :yes)
  if report.outcome(progress.choice) is some(:returned(:chosen(disk))) {
    Console.print("Install on {disk}")
  }
}
```

Restoring enters, leaves and settles nothing, so draw the screens from `tabs()`, `flows()` and `question()`. Stet counts your two types as saved ones, so run `stet accept` before a release (`stet doc SCHEMAS`). `save` fails with `TooDeep` if one of your values nests more than 256 levels deep.

A text that can't be restored is refused whole, and `"{problem}"` says why.

| RestoreProblem | The text |
|-|-|
| `:not_a_save(reason)` | Isn't a save of these types. It may be cut off, or have a field that's unknown. |
| `:unknown_version(n)` | Is a save in another version of the format. |
| `:breaks_rules(reason)` | Holds a state that no navigator may be in, such as an empty flow, a repeated id or an impossible navigation. An edit that leaves a sound state is accepted. |

### The form of a save
This is the example's save, with spaces added.

```json
{
  "navstack_version": 1,
  "tabs": [[{"id": 0, "destination": "welcome"}, {"id": 1, "destination": "disk", "ticket": 1}]],
  "flows": [],
  "selected_tab": 0,
  "guarded": [1],
  "next_screen": 2,
  "next_question": 1,
  "waiting": {"steps": [{"finish": [1, {"chosen": "sda"}]}], "question": 0, "about": 1, "agreed": []}
}
```

Each tab and flow lists its screens from the bottom up. `next_screen` and `next_question` are the next ids to give out. `waiting` is left out unless a navigation waits. It has that navigation's steps, the open question's id, the screen that it's about, and the screens whose yeses stand. A save holds no destination of a screen that has left, no result that was delivered, and nothing that a refused navigation carried.

## The demo
The demo resumes from a file if you give it one, as in `stet run demo/main.stet -- shop.json`. It remembers the last town that was picked, even for a checkout that was abandoned, so the checkout's prompt says where the order will go: "Checkout (to Oslo)", or "Checkout (for pickup)".

While one run is using a file, another says that it's in use and exits with 1. The lock is on an empty file beside it, `.shop-HASH.lock`, which stays afterward. Don't remove that during a run. Other paths to the file are recognized, and so are symbolic links. A hard link isn't, and nor is a name in another case on a disk that ignores case. A run on such a name, or on a copy, can repeat an order.

If it can't resume or can't save, it prints one line on standard error, which names the file and says why, and exits with 1. It stops before the first prompt if it can't make the lock, as in a folder that doesn't exist.

## Limits
A save is a copy, so restoring an older one settles tickets again and gives out later ids again. Store the save with your own data, after each call that changes the navigator.

Give an id or a ticket only to the navigator that it came from, or to one restored from it. Every navigator counts from zero, so another would take it for one of its own, and a late yes could close the wrong screen. To start again, as on signing out, use `:reset` and not a new navigator. A copy is a separate navigator too: it settles its own copy of each ticket, and one that's put back, as for undo, gives out the same ids again.

A navigator panics after 2^56 screens or questions, and only an edited save can start near that. Such a save is accepted, unless its waiting navigation wouldn't fit, so a later call can reach the panic.

A navigation copies the open screens, which took about 2 µs with 50 open and 0.2 ms with 5,000. If a destination is large, keep it in a `Frozen`. An answer, `set_guard`, `:back_to` and `:finish` each search the screens, so answering 5,000 guards in one navigation took 0.1 s in all, and 40,000 took 13 s. `set_destination` visits every open screen, which took up to 0.1 ms with 10,000 open and a navigation waiting.

With 10,000 screens open, saving and restoring each took a few milliseconds. Restoring plans a waiting navigation again, which took 0.1 s for one with 10,000 `:finish` steps.

## What's proved
- **Whole or not at all.** A navigation that fails, waits or is refused leaves every stack and ticket as it was. One that's done has opened and closed just what its steps asked for, in order, whatever calls came while it waited.
- **Possible steps are accepted.** Unless another is waiting, a navigation fails only if a step is impossible, and then with the first such step's problem. `set_guard` and `set_destination` fail only for a screen that isn't open.
- **Tickets.** A screen gets a ticket exactly if it was opened with `wants_result`. A ticket is issued once, and from then on is either on one open screen or has been settled once, by the call that removed that screen. The results delivered are exactly those that the `:finish` steps gave, each to the ticket that it named.
- **Guards.** A screen starts with a guard exactly if it was opened with `is_guarded`, and only `set_guard` changes that while it's open. While its guard is on, a screen is removed only if it said yes during that same navigation. Each new question is about the first guarded screen that would leave and has yet to agree. A screen that one navigation both opens and closes is never asked, even with `is_guarded`.
- **Answers.** A late or repeated answer changes nothing.
- **Updates.** `set_destination` gives the named screen its new destination, wherever that screen is, and changes no other screen, id, ticket or guard. An update that fails changes nothing.
- **Updates while a navigation waits.** The navigation keeps its steps, its question's id and its yeses, and its question shows the screen as it now is. The update lasts whether the navigation is then done or refused.
- **Reports.** The screens in `entered` and `left` are exactly those that the call opened and closed, and no id is used twice. A screen keeps its ticket and its place until it's in `left`, and only an update changes its destination. In `left`, it has its latest destination. `ticket()` gives the last ticket that the call issued, and `outcome()` gives what `settled` holds for a ticket.
- **There's always a screen.** No tab or flow is ever empty, and `current()` is the top of the last flow, or else of the selected tab.
- **No surprises from one step.** A `:push` or `:present` followed by `:back` in one navigation loses nothing and asks nobody. A step changes a hidden tab only if it's `:reset`, or names one of that tab's screens or tickets. `:back_to` ends on the screen that it names.
- **No crashes.** `navigate`, `answer`, `set_guard` and `set_destination` always end. Those calls, `new`, and the calls that read a navigator or a report never panic, except at the limit of 2^56 screens or questions.
- **Restoring is safe.** `restore` checks the state on every call, and those checks are proved to be enough: any navigator that it gives keeps the rules above from then on. A navigation that it leaves waiting will do just what its saved steps ask for. It takes the save's word for which screens have said yes, and whose turn it is to be asked. With Text destinations and Int results, `restore` always ends, and no text makes it panic.
- **Restoring loses nothing, if the text reads back as it was written.** The state that any navigator saves passes those checks, and gives the same screens, ids, tickets, guards, counts and waiting navigation.

laws/sequences.stet states the rules that span a sequence of calls. laws/harms.stet states those under "No surprises", and what an update must leave alone.

### Where the proofs stop
- What a step "asks for", and when it's impossible, is defined in meaning.stet. The code is proved to match that file. That the file matches the table of steps is only tested, by examples and against a slow model that was written separately.
- A save's text is only tested: that `save` writes it without a panic, that `restore` accepts its version and reads it back the same, and that it leaves out old destinations, delivered results and refused navigations.
- The proofs are checked for the types that are used here, such as Text destinations with Int results, and not for all types at once. They don't cover reading or writing your own types as JSON.
- They're about one navigator. They don't cover an id or a ticket from another, or one that was given out after the save that you restored (see Limits). Nor do they cover running out of memory.

The messages of a Problem and the defaults of `to`'s options are only tested. So are the JSON of an id, and which RestoreProblem a text gets. The demo is proved to catch every failure, such as a failed save. That doesn't cover panics, and its messages, its lock and its orders are only tested. Apart from `restore`'s checks, no rule relies on a check at run time.

That a program which uses the package can be released is only tested. test/releases.sh releases two web pages, a command, and a public library for Python, JavaScript, Wasm and C. slow/importer.sh adds the package to a new program, and runs this page's examples there.
