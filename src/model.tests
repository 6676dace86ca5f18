// A slow, plain model of the spec, which calls none of the program's functions. Its changes name
// only a few rules, so that generated ones often meet.
import ./rule { Action, Parts, Ports, Rule }
import ./rule_set { Change, Place, Ref }

pub type Small = Int where 1 <= it <= 6
pub type Name = r(Small) | new(Small)
pub type Spot = first | last | before(Name) | after(Name)

pub type Step =
  | insert(Action, Small, Spot)
  | set_port(Name, Small)
  | set_action(Name, Action)
  | move(Name, Spot)
  | delete(Name)

pub data Row { id: Int, action: Action, port: Small }
pub data Model { rows: List<Row> = [], ids_used: Int = 0 }

// Returns none if the change set has to be refused.
pub fn Model.after(self, steps: [Step]) -> Model? {
  var rows = copy @rows, names = Map<Name, Int>(), inserted = 0
  for row in rows {
    if Small.of(row.id) is some(id) { names[:r(id)] = row.id }
  }

  for step in steps {
    match step {
      :insert(action, port, spot) => {
        inserted += 1
        rows = try placed(rows, Row { id: @ids_used + inserted, action, port }, spot, names)
        if Small.of(inserted) is some(nth) { names[:new(nth)] = @ids_used + inserted }
      }
      :set_port(name, port) => {
        id = try names.get(name)
        rows = rows.map(row => if row.id == id { Row { ..row, port } } else { row })
      }
      :set_action(name, action) => {
        id = try names.get(name)
        rows = rows.map(row => if row.id == id { Row { ..row, action } } else { row })
      }
      :move(name, spot) => {
        id = try names.get(name)
        moved = try rows.first_where(row => row.id == id)
        rows = try placed(rows.filter(row => row.id != id), moved, spot, names)
      }
      :delete(name) => {
        id = try names.swap_remove(name)
        rows = rows.filter(row => row.id != id)
      }
    }
  }

  Model { rows, ids_used: @ids_used + inserted }
}

// The rows of `past`, where one that has since been deleted gets a new id. Returns none if they're
// the rows already.
pub fn Model.restoring(self, past: Model) -> Model? {
  if @rows == past.rows { return none }
  var rows = copy past.rows, ids_used = @ids_used
  for edit row in rows {
    if not @rows.any(standing => standing.id == row.id) {
      ids_used += 1
      row.id = ids_used
    }
  }

  Model { rows, ids_used }
}

fn placed(rows: [Row], new_row: Row, spot: Spot, names: Map<Name, Int>) -> List<Row>? {
  var out = List<Row>()
  if spot is :first { out.push(new_row) }
  for row in rows {
    if spot is :before(name) and names.get(name) == row.id { out.push(new_row) }
    out.push(row)
    if spot is :after(name) and names.get(name) == row.id { out.push(new_row) }
  }

  if spot is :last { out.push(new_row) }
  if out.size == rows.size { none } else { out }
}

// Five rules, so that most generated names refer to one.
pub fn first_steps() -> List<Step> { List.filled_by(5, i => Step.insert(:allow, i + 1, :last)) }

pub fn Row.rule(self) -> Rule { Rule { action: @action, ports: one_port(@port) } }

pub fn Step.change(self) -> Change {
  match self {
    :insert(action, port, spot) => :insert(Rule { action, ports: one_port(port) }, spot.place())
    :set_port(name, port) => :update(name.ref(), Parts { ports: one_port(port) })
    :set_action(name, action) => :update(name.ref(), Parts { action })
    :move(name, spot) => :move(name.ref(), spot.place())
    :delete(name) => :delete(name.ref())
  }
}

fn one_port(port: Small) -> Ports { Ports { low: u16(port), high: u16(port) } }

fn Name.ref(self) -> Ref {
  match self {
    :r(id) => :published(id)
    :new(nth) => :inserted(nth)
  }
}

fn Spot.place(self) -> Place {
  match self {
    :first => :first
    :last => :last
    :before(name) => :before(name.ref())
    :after(name) => :after(name.ref())
  }
}
