// Takes generated steps in the page itself, and compares what it shows and exports with the model.
// That covers Undo, Redo, saving and the dialog, which the model's own test doesn't reach.
import random { Rng }
import test_tabs { BrowserTab, css, open_tab }
import ./model { Few, Model, Repaste, count }
import ./views/steps { enter_network, exported_rows, select, show_pane, type_code, unknown_names }

with test_tabs

// These take the place of a row, and not an antenna's number.
type Step =
  | assign(Few, Few)
  | revert(Few)
  | fill(Few)
  | paste(Repaste)
  | edit_nothing
  | undo
  | redo
  | reload

data Session { now: Model, past: List<Model> = [], undone: List<Model> = [] }

// The page leaves out a button that would do nothing. If it wrongly does, the model will differ.
fn click_if_there(tab: BrowserTab, target: Str) {
  if tab.count(target) > 0 { tab.click(target) }
}

// Answers whatever the dialog asks about the model's network, and uses it.
fn paste_model(tab: BrowserTab, model: Model, keeps_changes: Bool) {
  typed = model.draft()
  enter_network(tab, typed.antennas, typed.neighbors, pool: typed.range, reserved: typed.reserved)
  click_if_there(tab, unknown_names)
  if not keeps_changes {
    click_if_there(tab, css("dialog label", showing: "planned change"))
  }

  tab.click("Use this network")
}

fn Session.take_step(edit self, tab: BrowserTab, step: Step) {
  var next = copy @now
  id = match step {
    :assign(row, _) | :revert(row) | :fill(row) => next.rows[row % next.rows.size]
    else => 0
  }

  match step {
    :assign(_, code) => {
      select(tab, next.name(id))
      type_code(tab, "{code}")
      next.assign(id, code)
    }
    :revert(_) => {
      select(tab, next.name(id))
      click_if_there(tab, css(".code-form .ghost"))
      next.revert(id)
    }
    :fill(_) => {
      select(tab, next.name(id))
      click_if_there(tab, css(".tower header button"))
      next.fill_tower(id)
    }
    :paste(changes) => {
      next.paste_again(changes)
      paste_model(tab, next, changes.keeps_changes)
    }
    :edit_nothing => {
      tab.click("Edit data")
      tab.click("Use this network")
    }
    :undo => return travel(tab, "Undo", edit @now, edit @past, edit @undone)
    :redo => return travel(tab, "Redo", edit @now, edit @undone, edit @past)
    :reload => {
      tab.reload()
      (@past, @undone) = ([], [])
    }
  }

  // A step that changes nothing isn't one for Undo.
  if next.draft() != @now.draft() or next.exported_rows() != @now.exported_rows() {
    @past.push(@now)
    @undone.clear()
    @now = next
  }
}

fn travel(
  tab: BrowserTab,
  button: Str,
  edit now: Model,
  edit from: List<Model>,
  edit to: List<Model>,
) {
  other = from.pop() else return
  tab.click(button)
  to.push(now)
  now = other
}

fn Session.expect_shown(self, tab: BrowserTab) {
  show_pane(tab, "Find")
  expect tab.texts(css(".directory tbody tr")) == @now.rows.map(
    id => "{@now.name(id)} {@now.layer(id).map(layer => "{layer} ") else ""}{@now.codes[id].map(code => "{code}") else "?"} {@now.state(id)}"
  )
  expect tab.is_visible("Conflicts {@now.conflict_count()}")
  expect tab.is_disabled("Undo") == @past.is_empty()
    and tab.is_disabled("Redo") == @undone.is_empty()
}

fn play(start: Model, steps: [Step]) {
  tab = open_tab("/")
  paste_model(tab, start, keeps_changes: true)

  // This takes the example out of Undo's reach.
  tab.reload()
  var session = Session { now: start }
  for step in steps {
    session.take_step(tab, step)
    session.expect_shown(tab)
  }

  model = session.now
  select(tab, model.name(model.rows[0]))
  click_if_there(tab, css(".panel header .link"))
  expect tab.texts(css(".offer .code-tag"))
    == model.ranking(model.rows[0]).map(offer => "{offer.0}")
  if model.exported_rows().is_empty() {
    expect tab.is_visible("Export 0")
  } else {
    expect exported_rows(tab) == model.exported_rows()
  }
}

fn few(edit rng: Rng) -> Few { rng.below(count) }

fn few_or_none(edit rng: Rng) -> Few? {
  if rng.chance(0.5) { few(edit rng) } else { none }
}

fn draw_step(edit rng: Rng, has_layers: Bool) -> Step {
  match rng.below(14) {
    0..=2 => :assign(few(edit rng), few(edit rng))
    3 => :revert(few(edit rng))
    4 => :fill(few(edit rng))
    5..=7 => :paste(Repaste {
      gone: [few_or_none(edit rng), few_or_none(edit rng)],
      recoded: (few(edit rng), few_or_none(edit rng)),
      turn: few(edit rng),
      is_lower_case: rng.chance(0.5),
      reserved: few(edit rng),
      keeps_changes: rng.chance(0.8),
      has_layers: has_layers and rng.chance(0.8),
      moved: if has_layers { (few(edit rng), rng.below(3)) } else { none },
    })
    8 => :edit_nothing
    9..=10 => :undo
    11..=12 => :redo
    else => :reload
  }
}

// A session takes seconds in Chromium, so these are drawn from a few seeds. For a longer search,
// add more.
fn play_from_seed(seed: u64, has_layers: Bool) {
  var rng = random.new(seed)
  var codes: [Few?; 7] = [none; 7], places: [u8; 7] = [0; 7], links = List<(Few, Few)>()
  for id in 0..count {
    codes[id] = few_or_none(edit rng)
    places[id] = u8(40 * few(edit rng))
    links.push((few(edit rng), few(edit rng)))
  }

  var steps = List<Step>()
  for _ in 0..20 { steps.push(draw_step(edit rng, has_layers)) }
  model = Model(codes, places, links, few(edit rng))
  play(
    Model { ..model, has_layers, layers: [0, 1, 0, 1, 0, 1, 1], facings: [0, 2, 0, 1, 1, none, 1] },
    steps,
  )
}

test "a session in the page agrees with the model" {
  set_time_limit(120s)
  play_from_seed(u64(each(0..8)), has_layers: false)
}

test "a session with layers agrees with the model" {
  set_time_limit(120s)
  play_from_seed(u64(each(8..12)), has_layers: true)
}

test "changes outlast a reordered paste, Undo, Redo and a reload, unless they're overtaken" {
  set_time_limit(120s)
  start = Model(
    [none, none, 1, 2, 3, 1, 4],
    [0, 0, 0, 50, 50, 90, 200],
    [(0, 1), (2, 1), (3, 2), (5, 3)],
    0,
  )
  moved = Repaste {
    gone: [4, none],
    recoded: (5, 6),
    turn: 3,
    is_lower_case: true,
    reserved: 0,
    keeps_changes: true,
  }

  play(start, [
    :fill(0),
    :assign(4, 5),
    :assign(5, 5),
    :assign(6, 2),
    :paste(moved),
    :undo,
    :undo,
    :redo,
    :redo,
    :edit_nothing,
    :paste(Repaste { ..moved, keeps_changes: false }),
    :undo,
    :reload,
    :revert(2),
  ])
}
