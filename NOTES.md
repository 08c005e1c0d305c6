# Notes

## Open questions
None.

## Rules that must always hold
1. A navigation happens wholly or not at all. While a guard is deciding, after one says no, and when a step is impossible, every stack has the same screens, and every ticket is as it was.
2. Every ticket is settled exactly once, by the call that removes its screen, with its own result or a cancellation.
3. A guarded screen is never removed until its guard has said yes to that very navigation.
4. A late or repeated answer changes nothing.
5. What a call reports as entered and left is what really happened. Every other screen keeps its ticket and place. A screen's destination is the one that it was opened with, or the one that an update last gave it, wherever the package gives that screen.
6. There is always a screen to show: no tab or flow is ever empty.
7. Saving and restoring between any two calls changes no later answer, provided the app's own values read back as written.
8. No text crashes restoring, and any navigator that it gives keeps all of these rules.
9. A save holds no destination of a screen that has left, no result that was delivered, and nothing that a refused navigation carried.
10. An update changes the named screen's destination, and no other screen, id, ticket or guard.
11. An update that fails changes nothing.
12. A command, a server, a web page or a library that uses the package can be released.
13. The demo announces at most one order for a checkout, however many runs are given its file.
14. The demo's order goes just where the prompt before `pay` said that it would.

## Other rules
- Only removal asks a guard. Covering a screen, or hiding its tab, asks nothing.
- A new request is refused, with `busy`, while one waits.
- Ids and tickets belong to the navigator that gave them, and to one restored from it. Others aren't detected.
- A yes to the open question counts even if its guard went off and on meanwhile. An app that wants otherwise answers no itself.
- A tab's root has no guard and no ticket at first. `set_guard` can guard it. A root that `replace` gave a ticket can't be finished, so that ticket can only be canceled.
- `replace` on a flow's first screen cancels the ticket that would have finished the flow. The new screen doesn't inherit it.
- `finish` on a screen in a hidden tab closes screens in that tab alone, and leaves the selected tab and the flows as they are.
- Screens leave from the top down: the flows first, and then, in a `reset`, the tabs from last to first.
- An impossible navigation fails before any guard is asked.
- A guarded screen that one navigation both opens and closes isn't asked, since nobody saw it.
- A held navigation issues its tickets when it happens, and none if it's refused.
- A held navigation goes by the guards as they are at each answer. A question that has been asked needs its answer even if that guard is turned off.
- A yes stands for the rest of its navigation, unless that guard is turned off and on again. Then the screen is asked again.
- An empty list of steps is a navigation that's done at once, and changes nothing.
- An update works while a navigation waits, and lasts whether that's done or refused. The open question keeps its id, and the yeses stand, even the updated screen's.
- A screen that a waiting navigation would open isn't open yet, so it can't be updated.
- Restoring enters, leaves and settles nothing, and saving again gives the same text.
- A text that can't be restored is refused whole: it isn't a save of these types, or its version is unknown, or its state breaks the rules. The version is judged first, whatever the rest holds.
- A save with a field that this version or the app's types don't have isn't a save of these types.
- A save also breaks the rules if its open question isn't the last one asked, or if it has a yes from a screen that's unguarded, is being asked, or wouldn't be removed.
- The demo saves before it prints what a command did, so a kill can lose an order's message but never repeat it. It prints nothing of a command that it couldn't save.
- The demo stops with one line on standard error if it can't read its input (exit code 1), or is given more than one file (exit code 2).
