// A slow, plain model of a session, from the pasted text to the exported file. Comparing with it
// covers the steps on either side of the proved rules.
import json
import ./formats/change_list
import ./formats/draft { Draft }
import ./formats/saved_plan { SavedPlan }
import ./rules/flags { Flags, Status }
import ./rules/plan { Plan }
import ./rules/sectors

// There are few antennas and few codes, so that they often meet.
pub const count = 7

pub type Few = Int where 0 <= it < count
pub type Layer = Int where 0 <= it < 3

// A bearing, in half turns.
pub type Facing = Int where 0 <= it <= 2

// How a new paste differs from the last. Those that are `gone` have no row, but the lists still
// name them. `turn` moves that many rows from the top to the bottom. `moved` puts an antenna on
// a layer.
pub data Repaste {
  gone: [Few?; 2],
  recoded: (Few, Few?)?,
  turn: Few,
  is_lower_case: Bool,
  reserved: Few,
  keeps_changes: Bool,
  has_layers: Bool = false,
  moved: (Few, Layer)? = none,
}

// An antenna keeps its number here, wherever a paste puts it. `rows` has those that were pasted.
// `layers` means nothing unless the paste `has_layers`.
pub data Model {
  rows: List<Int>,
  on_air: List<Int?>,
  codes: List<Int?>,
  places: [u8; 7],
  links: List<(Few, Few)>,
  reserved: Few,
  is_lower_case: Bool = false,
  has_layers: Bool = false,
  layers: [Layer; 7] = [0; 7],
  facings: [Facing?; 7] = [none; 7],
}

pub fn Model.new(codes: [Few?; 7], places: [u8; 7], links: [(Few, Few)], reserved: Few) -> Model {
  on_air: List<Int?> = codes.map(code => Int(try code))
  Model { rows: everyone(), on_air, codes: on_air, places, links, reserved }
}

fn Model.is_linked(self, a: Int, b: Int) -> Bool {
  is_listed = @links.any(((x, y)) => (x == a and y == b) or (x == b and y == a))
  a != b and (is_listed or (@rows.has(a) and @rows.has(b) and tower(a) == tower(b)))
}

fn everyone() -> List<Int> { List.filled_by(count, id => id) }

fn Model.share_a_layer(self, a: Int, b: Int) -> Bool { not @has_layers or @layers[a] == @layers[b] }

// The others on its layer that have this code.
fn Model.users(self, a: Int, code: Int) -> List<Int> {
  @rows.filter(b => b != a and @share_a_layer(a, b) and @codes[b] == code)
}

fn Model.collides(self, a: Int, code: Int) -> Bool { @users(a, code).any(b => @is_linked(a, b)) }

fn Model.confuses(self, a: Int, code: Int) -> Bool {
  everyone().any(via => @users(a, code).any(b => @is_linked(a, via) and @is_linked(via, b)))
}

fn Model.status(self, a: Int) -> Status {
  code = @codes[a] else return :clear
  if @collides(a, code) { :collision } else if @confuses(a, code) { :confusion } else { :clear }
}

// How many pairs of a code and a layer are on more than one of its neighbors.
fn Model.confusions_at(self, via: Int) -> Int {
  pairs = @rows
    .filter(id => @is_linked(via, id) and @codes[id] is not none)
    .map(id => "{cell(@codes[id])} {@layer(id) else ""}")
  Set.of(pairs).keys().count(pair => pairs.count(other => other == pair) > 1)
}

fn Model.is_confused(self, via: Int) -> Bool { @confusions_at(via) > 0 }

pub fn Model.conflict_count(self) -> Int {
  collisions = @rows.sum(
    a => @rows.count(
      b => a < b
        and @is_linked(a, b)
        and @share_a_layer(a, b)
        and @codes[a] is not none
        and @codes[a] == @codes[b]
    )
  )
  collisions + everyone().sum(via => @confusions_at(via))
}

fn Model.reuse(self, a: Int, code: Int) -> Int? {
  @users(a, code).map(b => (Int(@places[a]) - Int(@places[b])).abs()).min()
}

pub fn Model.ranking(self, a: Int) -> List<(Int, Int?)> {
  free = everyone()
    .filter(code => code != @reserved and not @collides(a, code) and not @confuses(a, code))
  free
    .map(code => (code, @reuse(a, code)))
    .sorted_by(((code, meters)) => (-(meters else 999), code))
}

pub fn Model.state(self, a: Int) -> Text {
  if @status(a) == :collision { return "Collision" }
  if @status(a) == :confusion { return "Confusion" }
  if @is_confused(a) { return "Can't hand over" }
  if @codes[a] is none { return "Needs a code" }
  if @codes[a] == @on_air[a] { "Fine" } else { "Changed" }
}

pub fn Model.assign(edit self, a: Int, code: Int) {
  if code != @reserved { @codes[a] = code }
}

pub fn Model.revert(edit self, a: Int) { @codes[a] = @on_air[a] }

fn tower(a: Int) -> Text { "T{a / 3}" }

fn Model.bearing(self, a: Int) -> Int? { 180 * try @facings[a] }

fn Model.sector(self, a: Int) -> Text? { "{tower(a)} {(try @bearing(a)) % 360}" }

// The codes that its sector has on other layers, row by row.
fn Model.sector_codes(self, a: Int) -> List<Int> {
  @rows
    .filter(b => @sector(a) is not none and @sector(b) == @sector(a) and not @share_a_layer(a, b))
    .filter_map(b => @codes[b])
}

// Returns the antennas that the message after it names.
pub fn Model.fill_tower(edit self, a: Int) -> ignorable List<Int> {
  blanks = @rows.filter(id => tower(id) == tower(a) and @codes[id] is none)
  for id in blanks {
    offered = @ranking(id).map(offer => offer.0)
    wanted = @sector_codes(id).first()
    @codes[id] = if wanted is some(code) and offered.has(code) { code } else { offered.first() }
  }

  blanks.filter(id => @codes[id] is some(own) and @sector_codes(id).any(code => code != own))
}

pub fn Model.paste_again(edit self, paste: Repaste) {
  before = copy self
  @rows = everyone()
    .map(row => (row + paste.turn) % count)
    .filter(id => paste.gone.all(gone => gone != id))
  (@reserved, @is_lower_case) = (paste.reserved, paste.is_lower_case)
  if paste.recoded is some((id, code)) { @on_air[id] = code.map(it => Int(it)) }
  @has_layers = paste.has_layers
  if paste.moved is some((id, layer)) { @layers[id] = layer }
  for id in 0..count {
    has_moved = before.has_layers and @has_layers and before.layers[id] != @layers[id]
    is_kept = paste.keeps_changes
      and not has_moved
      and before.rows.has(id)
      and @rows.has(id)
      and before.on_air[id] == @on_air[id]
    if not is_kept { @revert(id) }
  }
}

fn cell(code: Int?) -> Text { "{code else return ""}" }

pub fn Model.name(self, a: Int) -> Text {
  if @is_lower_case { "a{a}" } else { "A{a}" }
}

pub fn Model.layer(self, a: Int) -> Text? {
  if @has_layers { "L{@layers[a]}" } else { none }
}

fn Model.with_layer(self, row: Str, a: Int) -> Text { "{row},{@layer(a) else return row}" }

fn Model.with_heading(self, header: Str) -> Text {
  if @has_layers { "{header},layer" } else { header }
}

pub fn Model.draft(self) -> Draft {
  rows = @rows.map(
    id => @with_layer(
      "{@name(id)},{@places[id]},0,{cell(@on_air[id])},{cell(@bearing(id))},{tower(id)}",
      id,
    )
  )
  Draft {
    antennas: "{@with_heading("name,x,y,code,bearing,tower")}\n{rows.join("\n")}",
    neighbors: @links.map(((from, to)) => "A{from}: A{to}").join("\n"),
    range: "0-{count - 1}",
    reserved: "{@reserved}",
  }
}

pub fn Model.exported_rows(self) -> List<Text> {
  changed = @rows.filter(id => @codes[id] != @on_air[id])
  changed.map(
    id => @with_layer("{@name(id)},{tower(id)},{cell(@on_air[id])},{cell(@codes[id])}", id)
  )
}

// These steps take the place of a row, and not an antenna's number.
type Step = assign(Few, Few) | revert(Few) | fill(Few) | paste(Repaste) | edit_nothing | reload

fn plan_of(typed: Draft) -> Plan {
  reading = draft.read(typed.antennas, typed.neighbors, typed.kept)
  expect reading.is_usable(keeps_unknown_names: typed.kept.is_empty())
  Plan(reading.network, typed.pool() else panic("the pool can be read"))
}

fn pasted_over(earlier: Plan, typed: Draft) -> Plan {
  var plan = plan_of(typed)
  plan.carry_over(earlier)
  plan
}

fn expect_agreement(plan: Plan, model: Model) {
  flags = Flags.of(plan)
  expect flags.all.size == model.conflict_count()
  for row, id in model.rows {
    expect flags.status_of(row) == model.status(id)
    expect flags.is_confused(row) == model.is_confused(id)
    expect flags.state_of(plan, row).label == model.state(id)
    expect plan.suggest(row).map(offer => (Int(offer.code), offer.reuse?.meters))
      == model.ranking(id)
  }

  rows = model.exported_rows().map(row => "{row}\r\n")
  expect change_list.write(plan)
    == "{model.with_heading("antenna,tower,old_code,new_code")}\r\n{rows.join("")}"
}

test "a session agrees with the model" (
  codes: [Few?; 7],
  places: [u8; 7],
  links: List<(Few, Few)>,
  reserved: Few,
  layers: [Layer; 7],
  facings: [Facing?; 7],
  steps: List<Step>,
) {
  var model = Model {
    ..Model(codes, places, links, reserved),
    layers,
    facings,
    has_layers: each(false, true),
  }

  var plan = plan_of(model.draft())
  for step in steps {
    size = model.rows.size
    match step {
      :assign(row, code) => {
        plan.assign(row % size, code)
        model.assign(model.rows[row % size], code)
      }
      :revert(row) => {
        plan.revert(row % size)
        model.revert(model.rows[row % size])
      }
      :fill(row) => {
        blanks = plan.network.tower_of(row % size).filter(id => plan.codes[id] is none)
        plan.fill_blanks(plan.network.tower_of(row % size))
        named = model.fill_tower(model.rows[row % size])
        expect sectors.mismatched(plan.network, plan.codes, blanks).map(at => model.rows[at])
          == named
      }
      :paste(paste) => {
        model.paste_again(paste)
        plan = if paste.keeps_changes {
          pasted_over(plan, model.draft())
        } else {
          plan_of(model.draft())
        }
      }
      :edit_nothing => plan = pasted_over(plan, Draft.of(plan))
      :reload => plan = json.decode<SavedPlan>(json.encode(SavedPlan.of(plan))).plan()
    }
  }

  expect_agreement(plan, model)
}
