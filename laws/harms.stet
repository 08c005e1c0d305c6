// What a single step or update must never do to the user. Their definitions could share the code's
// mistakes, so these are worded from the user's side, by the methods that read the state.

part of navstack

// Opening a screen or a flow and going back again loses nothing, and asks nobody.
internal fn looking_loses_nothing(edit app: App, opening: Opening<Text>, is_flow: Bool) -> Bool {
  claim result

  if app.question() is not none { return true }
  before = app
  step: Step<Text, Int> = if is_flow { :present(opening) } else { :push(opening) }
  report = app.navigate([step, :back]) catch _ { return false }
  report.status is :done
    and app.tabs() == before.tabs()
    and app.flows() == before.flows()
    and app.selected_tab() == before.selected_tab()
}

// Work in a hidden tab is safe from any step but a reset, or one that names a screen in that tab.
internal fn hidden_tab_is_left_alone(edit app: App, step: Step<Text, Int>, tab: Size) -> Bool {
  claim result

  screens = copy (app.tabs().get(tab) else return true)
  is_aimed_at_tab = match step {
    :reset(_) => true
    :back_to(id) => screens.any(screen => screen.id == id)
    :finish(ticket, _) => screens.any(screen => screen.ticket == ticket)
    else => false
  }

  if tab == app.selected_tab() or is_aimed_at_tab { return true }
  _ = app.navigate([step]) catch _ {}
  app.tabs().get(tab) == screens
}

// Going back to a screen ends on that screen, and never on another.
internal fn back_to_arrives(edit app: App, screen: ScreenId) -> Bool {
  claim result

  report = app.navigate([:back_to(screen)]) catch _ { return true }
  report.status is not :done or app.current().id == screen
}

// An update reaches its own screen, wherever that is. It harms no other screen and no guard, moves
// the user nowhere, and neither asks a question nor drops one.
internal fn update_reaches_one_screen(
  edit app: App,
  id: ScreenId,
  destination: Text,
  place: Place,
  other: ScreenId,
) -> Bool {
  claim result

  before = app
  app.set_destination(id, destination) catch _ {}
  expected = screen_at(before, place)
    .map(screen => if screen.id == id { Screen { ..screen, destination } } else { screen })
  screen_at(app, place) == expected
    and app.is_guarded(other) == before.is_guarded(other)
    and app.current().id == before.current().id
    and app.selected_tab() == before.selected_tab()
    and app.question()?.id == before.question()?.id
}
