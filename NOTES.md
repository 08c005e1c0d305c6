# Notes

## Open questions
- **Does covering a screen count as leaving it?** SPEC.md doesn't say. Here only removal does, so opening a screen above a guarded one, or switching tabs, asks nothing. The screen stays on its stack, and nothing of it is lost.
- **Is a new request refused while one is waiting?** SPEC.md leaves that to the builder. It's refused, with `busy`, so that a timer or a link can't take a dialog away from under the user. A caller who wants to replace it answers no first.
- **Should a navigator reject another's ids and tickets?** Here it can't tell them from its own, so if an app swaps in a new navigator or an old copy, a late yes can close a guarded screen that it wasn't about. README.md warns of that. To reject them, `new` would need a name from the caller or a random number, and a navigator would have to be impossible to copy.
- **Does a yes cover work that began after its question was asked?** Here it does: if a guard is turned off and on again while its own question is open, a yes to that question still removes the screen. That suits a person at a dialog, but not a yes that was sent earlier and arrives late. The alternative is to ask again.

## Rules that must always hold
1. A navigation happens wholly or not at all. While a guard is deciding, after one says no, and when a step is impossible, every stack and ticket is as it was.
2. Every ticket is settled exactly once, by the call that removes its screen, with its own result or a cancellation.
3. A guarded screen is never removed until its guard has said yes to that very navigation.
4. A late or repeated answer changes nothing.
5. What a call reports as entered and left is what really happened. Every other screen keeps its destination, ticket and place.
6. There is always a screen to show: no tab or flow is ever empty.

## Other rules
- A tab's root has no guard and no ticket at first. `set_guard` can guard it. A root that `replace` gave a ticket can't be finished, so that ticket can only be canceled.
- `replace` on a flow's first screen cancels the ticket that would have finished the flow. The new screen doesn't inherit it.
- `finish` on a screen in a hidden tab closes screens in that tab alone, and leaves the selected tab and the flows as they are.
- Screens leave from the top down: the flows first, and then, in a `reset`, the tabs from last to first.
- An impossible navigation fails before any guard is asked.
- A guarded screen that one navigation both opens and closes isn't asked, since nobody saw it.
- A held navigation issues its tickets when it happens, and none if it's refused.
- A held navigation goes by the guards as they are at each answer. A question that has been asked needs its answer even if that guard is turned off.
- A yes stands for the rest of its navigation, unless that guard is turned off and on again. Then the screen is asked again.
- An empty list of steps is a navigation that's done at once, and changes nothing.
