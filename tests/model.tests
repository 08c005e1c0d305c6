// Compares the package with a slow model, over generated calls. The model keeps one flat list of
// screens, and works a waiting navigation out again from its steps at each answer.
import navstack { Navigator, Outcome, Problem, QuestionId, Report, Screen, Step, Ticket, to }
import random
import ./listing { open_screens }

// Each opening gets a new number as its destination. The model knows the screen by that name from
// then on, so it needs no ids.
type App = Navigator<Int, u8>

// A screen in a flow has that flow's depth, from 1 up, and no tab.
data Page { name: Int, tab: Int?, depth: Int, has_ticket: Bool, is_guarded: Bool }
data Gone { page: Page, outcome: Outcome<u8> }
data World { pages: List<Page>, tab: Int = 0, came: List<Page> = [], gone: List<Gone> = [] }

fn World.depth(self) -> Int { @pages.map(page => page.depth).max() else 0 }

fn World.stack(self) -> List<Page> {
  @pages.filter(page => page.depth == @depth() and (page.depth > 0 or page.tab == @tab))
}

fn World.named(self, name: Int) -> Page {
  @pages.first_where(page => page.name == name) else fail Problem.not_open
}

fn World.add(edit self, name: Int, depth: Int, has_ticket: Bool, is_guarded: Bool) {
  page = Page { name, tab: if depth == 0 { @tab } else { none }, depth, has_ticket, is_guarded }
  @pages.push(page)
  @came.push(page)
}

fn World.remove(edit self, goes: fn(Page) -> Bool, outcome: Outcome<u8> = :canceled) {
  for page in reverse @pages.filter(goes).sorted_by(page => (page.depth, page.tab else 0)) {
    @gone.push(Gone { page, outcome })
  }

  @pages.retain(page => not goes(page))
}

fn covers(upper: Page, lower: Page, selected: Int) -> Bool {
  if upper.depth == lower.depth { return upper.tab == lower.tab and upper.name > lower.name }
  upper.depth > lower.depth and (lower.depth > 0 or lower.tab == selected)
}

fn World.close(edit self, closed: Page, outcome: Outcome<u8>) {
  if closed.depth == 0 and @pages.count(page => page.tab == closed.tab) == 1 {
    fail Problem.at_root
  }

  @remove(page => page == closed, outcome)
}

fn World.follow(edit self, step: Step<Int, u8>, seen: [Screen<Int>]) {
  stack = @stack()
  top = stack[stack.size - 1]
  match step {
    :push(new) => @add(new.destination, top.depth, new.wants_result, new.is_guarded)
    :present(new) => @add(new.destination, top.depth + 1, new.wants_result, new.is_guarded)
    :replace(new) => {
      @remove(page => page == top)
      @add(new.destination, top.depth, new.wants_result, new.is_guarded)
    }
    :back => @close(top, :canceled)
    :back_to(id) => {
      target = @named(seen.filter(screen => screen.id == id)[0].destination)
      selected = target.tab else @tab
      @tab = selected
      @remove(page => covers(page, target, selected))
    }
    :back_to_root => @remove(page => stack[1..].has(page))
    :finish(ticket, value) => {
      target = @named(seen.filter(screen => screen.ticket == ticket)[0].destination)
      selected = @tab
      @remove(page => covers(page, target, selected))
      @close(target, :returned(value))
    }
    :dismiss => if top.depth == 0 { fail Problem.no_flow } else { @remove(page => stack.has(page)) }
    :dismiss_all => @remove(page => page.depth > 0)
    :select_tab(tab) => {
      if not @pages.any(page => page.tab == tab) { fail Problem.no_such_tab(tab) }
      if top.depth > 0 { fail Problem.flow_is_open }
      @tab = tab
    }
    :reset(roots) => {
      if roots.is_empty() { fail Problem.no_tabs }
      @remove(_ => true)
      for tab, root in roots {
        @tab = tab
        @add(root, 0, false, false)
      }

      @tab = 0
    }
  }
}

data Request { steps: List<Step<Int, u8>>, agreed: List<Int> = [], asking: Int? = none }

// Both sides, and everything that the package has handed out so far.
type Pair {
  app: App,
  world: World,
  request: Request? = none,
  // Each screen as it was opened.
  seen: List<Screen<Int>>,
  // The destination that each name was last given.
  updates: Map<Int, Int> = Map(),
  questions: List<QuestionId> = [],
  settled: List<Ticket> = [],
  last_name: Int = 1,
}

fn Pair.new() -> Pair {
  app = App.new([0, 1])
  var world = World { pages: [] }
  world.pages =
    [0, 1].map(name => Page { name, tab: name, depth: 0, has_ticket: false, is_guarded: false })
  Pair { app, world, seen: open_screens(app) }
}

// How the package should give a screen now.
fn Pair.shown(self, name: Int) -> Screen<Int> {
  opened = @seen.first_where(screen => screen.destination == name) else panic("it never entered")
  Screen { ..opened, destination: @updates.get(name) else name }
}

fn Pair.predict(self, steps: [Step<Int, u8>]) -> World {
  var world = World { pages: @world.pages, tab: @world.tab }
  for step in steps { world.follow(step, @seen) }
  world
}

// Checks the report of a request that's possible, and that no guard has refused.
fn Pair.check_progress(edit self, request: Request, report: Report<Int, u8>) {
  next = @predict(request.steps)
  to_ask = next.gone.map(gone => gone.page).filter(page => {
    page.is_guarded and @world.pages.has(page) and not request.agreed.has(page.name)
  })

  if to_ask.first() is some(page) {
    :waiting(question) = report.status else panic("a guard wasn't asked")
    expect report == Report<Int, u8> { status: :waiting(question) }
    expect question.screen == @shown(page.name) and not @questions.has(question.id)
    expect @app.question() == question
    @questions.push(question.id)
    @request = Request { ..request, asking: page.name }
    return
  }

  expect report.status == :done
  expect report.entered.map(screen => (screen.destination, screen.ticket is not none))
    == next.came.map(page => (page.name, page.has_ticket))
  expect report.settled.map(settlement => settlement.ticket)
    == report.left.filter_map(screen => screen.ticket)
  expect report.settled.map(settlement => settlement.outcome)
    == next.gone.filter(gone => gone.page.has_ticket).map(gone => gone.outcome)

  @seen.extend(report.entered)
  expect report.left == next.gone.map(gone => @shown(gone.page.name))
  expect report.ticket() == report.entered.filter_map(screen => screen.ticket).last()
  for screen in @seen {
    ticket = screen.ticket else continue
    expect report.outcome(ticket)
      == next.gone.first_where(gone => gone.page.name == screen.destination)?.outcome
  }

  @settled.extend(report.settled.map(settlement => settlement.ticket))
  @world = next
  @request = none
}

fn Pair.check_state(self) {
  expect @app.selected_tab() == @world.tab and @app.flows().size == @world.depth()
  for tab, stack in @app.tabs() {
    @check_stack(stack, @world.pages.filter(page => page.tab == tab))
  }

  for at, stack in @app.flows() {
    @check_stack(stack, @world.pages.filter(page => page.depth == at + 1))
  }

  @check_stack(@app.stack(), @world.stack())
  expect @app.current() == @app.stack().last()
  expect @app.question()?.screen == @request?.asking.map(name => @shown(name))
  expect @app.question()?.id == if @request is none { none } else { @questions.last() }

  open = open_screens(@app)
  expect open.size == @world.pages.size
  for screen in @seen {
    is_open = open.any(other => other.id == screen.id)
    expect @seen.count(other => other.id == screen.id) == 1
    if not is_open { expect not @app.is_guarded(screen.id) }
    if screen.ticket is some(ticket) {
      expect @settled.count(other => other == ticket) == if is_open { 0 } else { 1 }
    }
  }
}

fn Pair.check_stack(self, screens: [Screen<Int>], pages: [Page]) {
  expect screens.map(screen => (screen, @app.is_guarded(screen.id)))
    == pages.map(page => (@shown(page.name), page.is_guarded))
}

// A Pick chooses among what has been handed out, counting back from the newest.
type Pick = Int where 0 <= it <= 5
type Few = Int where 0 <= it <= 3

type Move =
  | push(Bool, Bool)
  | present(Bool, Bool)
  | replace(Bool, Bool)
  | back
  | back_to(Pick)
  | back_to_root
  | finish(Pick, u8)
  | dismiss
  | dismiss_all
  | select_tab(Few)
  | reset(Few)

type Call =
  | one(Move)
  | several(Move, Move, Move)
  | answer_newest(Bool)
  | answer_any(Pick, Bool)
  | set_guard(Pick, Bool)
  // The destinations are few, so that screens come to share one.
  | set_destination(Pick, Few)
  | restart

fn picked<T: Copy>(items: [T], pick: Pick) -> T? {
  if items.is_empty() { none } else { items[items.size - 1 - pick % items.size] }
}

fn Pair.new_name(edit self) -> Int {
  @last_name += 1
  @last_name
}

fn Pair.step_for(edit self, move: Move) -> Step<Int, u8>? {
  match move {
    :push(wants_result, is_guarded) => :push(to(@new_name(), wants_result, is_guarded))
    :present(wants_result, is_guarded) => :present(to(@new_name(), wants_result, is_guarded))
    :replace(wants_result, is_guarded) => :replace(to(@new_name(), wants_result, is_guarded))
    :back => :back
    :back_to(pick) => :back_to((try picked(@seen, pick)).id)
    :back_to_root => :back_to_root
    :finish(pick, value) =>
      :finish(try picked(@seen.filter_map(screen => screen.ticket), pick), value)
    :dismiss => :dismiss
    :dismiss_all => :dismiss_all
    :select_tab(tab) => :select_tab(tab)
    :reset(count) => :reset(List.filled_by(count, _ => @new_name()))
  }
}

fn Pair.navigate(edit self, moves: [Move]) {
  steps = moves.filter_map(move => @step_for(move))
  if @request is not none {
    expect @app.navigate(steps) fails :busy
    return
  }

  _ = @predict(steps) catch expected {
    _ = @app.navigate(steps) catch problem {
      expect problem == expected
      return
    }

    panic("an impossible navigation was accepted")
  }

  report = @app.navigate(steps)
  @check_progress(Request { steps }, report)
}

fn Pair.answer(edit self, pick: Pick, is_yes: Bool) {
  question = picked(@questions, pick) else return
  report = @app.answer(question, if is_yes { :yes } else { :no })
  if @request is none or question != @questions.last() {
    expect report == Report<Int, u8> { status: :ignored }
    return
  }

  var request = @request.take() else panic("it was just tested")
  if is_yes {
    request.agreed.extend(
      @world.pages
        .filter(page => page.name == request.asking and page.is_guarded)
        .map(page => page.name)
    )
    @check_progress(request, report)
  } else {
    expect report == Report<Int, u8> { status: :refused }
  }
}

fn Pair.set_guard(edit self, pick: Pick, is_guarded: Bool) {
  screen = picked(@seen, pick) else return
  edit page = @world.pages.first_where(page => page.name == screen.destination) else {
    expect @app.set_guard(screen.id, is_guarded) fails :not_open
    return
  }

  @app.set_guard(screen.id, is_guarded)
  page.is_guarded = is_guarded
  if edit @request is some(request) and not is_guarded {
    request.agreed.retain(name => name != screen.destination)
  }
}

fn Pair.set_destination(edit self, pick: Pick, destination: Int) {
  screen = picked(@seen, pick) else return
  if @world.pages.any(page => page.name == screen.destination) {
    @app.set_destination(screen.id, destination)
    @updates[screen.destination] = destination
  } else {
    before = @app.save()
    expect @app.set_destination(screen.id, destination) fails :not_open
    expect @app.save() == before
  }
}

// The model is left alone, since saving and restoring must change nothing.
fn Pair.restart(edit self) {
  text = @app.save()
  @app = App.restore(text)
  expect @app.save() == text
}

fn Pair.call(edit self, call: Call) {
  match call {
    :one(move) => @navigate([move])
    :several(first, second, third) => @navigate([first, second, third])
    :answer_newest(is_yes) => @answer(0, is_yes)
    :answer_any(pick, is_yes) => @answer(pick, is_yes)
    :set_guard(pick, is_guarded) => @set_guard(pick, is_guarded)
    :set_destination(pick, destination) => @set_destination(pick, destination)
    :restart => @restart()
  }

  @check_state()
}

test "it agrees with the model from the start" (calls: List<Call>) {
  var pair = Pair.new()
  for call in calls { pair.call(call) }
}

// Short runs from the start seldom have several guards in one navigation's way.
test "it agrees with the model when much is open" (calls: List<Call>) {
  var pair = Pair.new()
  pair.navigate([:push(true, true), :select_tab(1), :push(true, false), :push(false, true)])
  pair.navigate([:present(true, true), :push(true, true), :present(true, false)])
  for call in calls { pair.call(call) }
}

fn random_move(edit rng: random.Rng) -> Move {
  wants_result = rng.below(2) == 0
  is_guarded = rng.below(3) > 0
  match rng.below(16) {
    0..=3 => :push(wants_result, is_guarded)
    4..=5 => :present(wants_result, is_guarded)
    6 => :replace(wants_result, is_guarded)
    7 => :back
    8 => :back_to(rng.below(6))
    9 => :back_to_root
    10..=11 => :finish(rng.below(6), u8(rng.below(256)))
    12 => :dismiss
    13 => :dismiss_all
    14 => :select_tab(rng.below(4))
    else => :reset(rng.below(4))
  }
}

fn random_call(edit rng: random.Rng, is_waiting: Bool) -> Call {
  if rng.below(6) == 0 { return :set_destination(rng.below(6), rng.below(4)) }
  roll = rng.below(10)
  if roll < 4 {
    :set_guard(rng.below(6), rng.below(2) == 0)
  } else if roll == 4 {
    :answer_any(rng.below(6), rng.below(2) == 0)
  } else if is_waiting {
    :answer_newest(roll > 5)
  } else if roll < 7 {
    :one(random_move(edit rng))
  } else {
    :several(random_move(edit rng), random_move(edit rng), random_move(edit rng))
  }
}

// Generated lists are too short to turn a guard off and on again between two answers.
test "it agrees with the model over long sessions" {
  var pair = Pair.new(), rng = random.new(u64(each(0..100)))
  for _ in 0..240 { pair.call(random_call(edit rng, pair.request is not none)) }
}

// The model has no ids, so a twin that's never restored shows that those stay the same too.
test "a restart after every call changes no answer" {
  var pair = Pair.new(), twin = Pair.new(), rng = random.new(u64(each(100..140)))
  for _ in 0..240 {
    call = random_call(edit rng, pair.request is not none)
    pair.call(call)
    pair.call(:restart)
    twin.call(call)
    expect pair.seen == twin.seen and pair.questions == twin.questions
    expect pair.settled == twin.settled and pair.app.save() == twin.app.save()
  }
}
