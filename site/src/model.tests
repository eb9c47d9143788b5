// Goes from pasted text to the flags, the suggestions and the exported file, and compares each with
// a slow, plain model. That covers the steps on either side of the proved rules.
import ./formats/change_list
import ./formats/draft
import ./rules/flags { Flags, Status }
import ./rules/plan { Plan }
import ./rules/pool { Pool, Span }

// There are few antennas and few codes, so that they often meet.
const count = 7

type Few = Int where 0 <= it < count
type Step = assign(Few, Few) | revert(Few) | fill(Few)

data Model { codes: List<Int?>, places: [u8; 7], links: List<(Few, Few)>, reserved: Few }

fn Model.is_linked(self, a: Int, b: Int) -> Bool {
  a != b and @links.any(((x, y)) => (x == a and y == b) or (x == b and y == a))
}

fn everyone() -> List<Int> { List.filled_by(count, id => id) }

fn Model.collides(self, a: Int, code: Int) -> Bool {
  everyone().any(b => @is_linked(a, b) and @codes[b] == code)
}

fn Model.confuses(self, a: Int, code: Int) -> Bool {
  everyone().any(
    via => everyone()
      .any(b => b != a and @is_linked(a, via) and @is_linked(via, b) and @codes[b] == code)
  )
}

fn Model.status(self, a: Int) -> Status {
  code = @codes[a] else return :clear
  if @collides(a, code) { :collision } else if @confuses(a, code) { :confusion } else { :clear }
}

fn Model.is_confused(self, via: Int) -> Bool {
  around = everyone().filter(id => @is_linked(via, id)).filter_map(id => @codes[id])
  Set.of(around).size < around.size
}

fn Model.reuse(self, a: Int, code: Int) -> Int? {
  users = everyone().filter(b => b != a and @codes[b] == code)
  users.map(b => (Int(@places[a]) - Int(@places[b])).abs()).min()
}

fn Model.ranking(self, a: Int) -> List<(Int, Int?)> {
  free = everyone()
    .filter(code => code != @reserved and not @collides(a, code) and not @confuses(a, code))
  free
    .map(code => (code, @reuse(a, code)))
    .sorted_by(((code, meters)) => (-(meters else 999), code))
}

fn cell(code: Int?) -> Text { "{code else return ""}" }

fn Model.pasted(self) -> Plan {
  rows = everyone().map(id => "A{id},{@places[id]},0,{cell(@codes[id])},T{id}")
  lists = @links.map(((from, to)) => "A{from}: A{to}")
  network = draft.read("name,x,y,code,tower\n{rows.join("\n")}", lists.join("\n")).network
  Plan(network, Pool {
    range: Span { first: 0, last: count - 1 },
    reserved: [Span { first: @reserved, last: @reserved }],
  })
}

test "a session agrees with the model" (
  codes: [Few?; 7],
  places: [u8; 7],
  links: List<(Few, Few)>,
  reserved: Few,
  steps: List<Step>,
) {
  start: List<Int?> = codes.map(code => Int(try code))
  var model = Model { codes: start, places, links, reserved }
  var plan = model.pasted()
  for step in steps {
    match step {
      :assign(id, code) => {
        plan.assign(id, code)
        if code != reserved { model.codes[id] = code }
      }
      :revert(id) => {
        plan.revert(id)
        model.codes[id] = start[id]
      }
      :fill(id) => {
        plan.fill_blanks([id])
        if model.codes[id] is none { model.codes[id] = model.ranking(id).first()?.0 }
      }
    }
  }

  flags = Flags.of(plan)
  for id in 0..count {
    expect flags.status_of(id) == model.status(id)
    expect flags.is_confused(id) == model.is_confused(id)
    expect plan.suggest(id).map(offer => (Int(offer.code), offer.reuse?.meters))
      == model.ranking(id)
  }

  changed = everyone().filter(id => model.codes[id] != start[id])
  rows = changed.map(id => "A{id},T{id},{cell(start[id])},{cell(model.codes[id])}\r\n")
  expect change_list.write(plan) == "antenna,tower,old_code,new_code\r\n{rows.join("")}"
}
