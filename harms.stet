// What a single step must never do to the user. meaning.stet restates each step, and could share
// its mistakes, so these are worded from the user's side, by the methods that read the state.

part of navstack

// Opening a screen or a flow and going back again loses nothing, and asks nobody.
internal fn looking_loses_nothing(edit app: App, opening: Opening<Text>, is_flow: Bool) -> Bool {
  claim result

  if app.question() is not none { return true }
  before = app
  step: Step<Text, Int> = if is_flow { :present(opening) } else { :push(opening) }
  report = app.navigate([step, :back]) catch _ { return false }
  report.status is :done
    and app.tabs() == before.tabs()
    and app.flows() == before.flows()
    and app.selected_tab() == before.selected_tab()
}

// Work in a hidden tab is safe from any step but a reset, or one that names a screen in that tab.
internal fn hidden_tab_is_left_alone(edit app: App, step: Step<Text, Int>, tab: Size) -> Bool {
  claim result

  screens = copy (app.tabs().get(tab) else return true)
  is_aimed_at_tab = match step {
    :reset(_) => true
    :back_to(id) => screens.any(screen => screen.id == id)
    :finish(ticket, _) => screens.any(screen => screen.ticket == ticket)
    else => false
  }

  if tab == app.selected_tab() or is_aimed_at_tab { return true }
  _ = app.navigate([step]) catch _ {}
  app.tabs().get(tab) == screens
}

// Going back to a screen ends on that screen, and never on another.
internal fn back_to_arrives(edit app: App, screen: ScreenId) -> Bool {
  claim result

  report = app.navigate([:back_to(screen)]) catch _ { return true }
  report.status is not :done or app.current().id == screen
}
