# Reviews

## 2027-01-06, at f267db6
No bug was found.

### What was tried
The package was called from a separate program that had added it.
- Saving and restoring a waiting navigation with 19 kinds of value, among them none, NaN, the extreme integers, a 50 MB text and a save inside a save. Four recursive types were nested until `save` refused them, and each save before that was restored.
- A save cut off at every byte, doubled, indented, and edited to have odd versions, repeated fields, ids out of range and a million nested lists.
- Updates of a screen that's being asked and of one that has agreed, after a restore.
- `stet release` with 27 pairs of types. It refused only the one that README.md names. slow/importer.sh passes.
- Up to 40,000 open screens, and a million rounds of opening, updating and leaving one. The times are near those in README.md.
- The demo, with odd commands, restarts, two runs at once, its own output as input, and a file that's cut off, empty, linked or can't be written.

### For the owner to decide
Each of these was seen, and could hurt a user. None breaks a stated rule, and tickets have already accepted 2, 3 and 8.
1. **An update can be lost to an earlier yes.** Push letter and present photo, both guarded. Navigate with `[:dismiss, :back]`, and say yes for photo. Update photo, call `set_guard(photo, true)`, and say yes for letter. The updated photo leaves without being asked again. Only turning its guard off and on prevents that.
2. **For the screen that's being asked, even off and on doesn't help.** In the same case, update letter while its question is open, and turn its guard off and on. A yes to the question from before the update removes it.
3. **After an older save is restored, a late yes can close another screen.** Push guarded a, save, go back, and keep the question's id. Restore, push guarded b, and go back. A yes to the question about a removes b.
4. **A result can't be delivered while another navigation waits.** With a question open in tab 0, `:finish` of an upload in hidden tab 1 fails with `:busy`. The app has to keep the result and try again.
5. **`:replace` can cost a result.** Present page 1 with a ticket, and replace it with page 2. The ticket is canceled while the flow goes on. On a tab's root, `:replace` can issue a ticket, but finishing it always fails with `:at_root`.
6. **A program whose destinations hold a stored function can't be released,** as with `type Page { f: fn(Int) -> Int }`, though the ticket for updates says "any type of destination".
7. **The demo can repeat an order, or send it to an old address.** Two runs that both resume a file at the checkout can each `pay`, and each announces an order. And `checkout`, `address`, `pick Oslo`, `close`, `yes`, `checkout`, `pay` sends the second checkout's order to Oslo, without showing that first.
8. **An edited save can cause a later panic.** One with `"next_screen":72057594037927936` is restored, and the next push panics.
