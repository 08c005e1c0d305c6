// What an application can count on when it restores a navigator.

part of navstack

// No text crashes restoring. That's claimed here and not of `restore`, where it would also be a
// claim about the code that reads an application's own types.
internal fn restoring_never_crashes(text: Str) {
  claim never panics except [next_number]
  claim before next_number(number) { number < Size.largest() }
  claim terminates

  _ = App.restore(text) catch _ { return }
}

// Any navigator's save is accepted, and gives the same state in every part, so no later call can
// tell the two apart. This leaves out the JSON, and takes each value to read back as it was
// written.
internal fn restoring_changes_nothing(app: App) -> ProofOnly<Bool> {
  // Every navigator does, since it starts that way and each call keeps it so.
  proved require app.has_steps_of_plan()

  claim result

  save = app.to_save().map(destination => destination, value => value)
  prove identical(save, app.to_save())
  again = save.to_navigator() catch _ { return proof_only(false) }
  prove identical(again.layout, app.layout)
  prove identical(again.waiting?.steps, app.waiting?.steps)
  if again.waiting is some(one) and app.waiting is some(other) {
    prove one.plan.does_the_same_as(other.plan)
    prove tally(one.plan.left, :screen(one.question.screen.id)) == 1
    prove one.plan.left.has(other.question.screen)
    proof same_screen(one.plan.left, one.question.screen, other.question.screen)
  }

  proof_only(
    identical(again.layout, app.layout)
      and again.guarded.keys() == app.guarded.keys()
      and again.next_question == app.next_question
      and (if again.waiting is some(one) and app.waiting is some(other) {
        one.plan.does_the_same_as(other.plan)
      })
      and identical(again.waiting?.steps, app.waiting?.steps)
      and identical(again.waiting?.question, app.waiting?.question)
      and again.waiting?.agreed.keys() == app.waiting?.agreed.keys()
  )
}

// Whether two plans lead to the same screens and guards, and open, close and settle the same.
spec fn Plan.does_the_same_as(self, other: Plan<D, R>) -> Bool {
  identical(@course(), other.course())
    and @settled.map(settlement => settlement.ticket)
      == other.settled.map(settlement => settlement.ticket)
    and identical(results_in(@settled), results_in(other.settled))
}
