// Chains that are small enough for a model to try every release, and the files that describe them.
// Flows are in litres a second, volumes in litres and levels in millimetres.
import json
import ./planner_files { Files, limits_csv }

pub const step_count = 4

type Flow = Int where 0 <= it <= 8
type Request = Int where 0 <= it <= 12
pub type Width = Int where 1 <= it <= 3
type Litres = Int where 0 <= it <= 1500
type Ramp = Int where 0 <= it <= 240  // in an hour
type Millimetres = Int where 0 <= it <= 9000
type Megawatts = Int where 0 <= it <= 900
type Minutes = Int where 0 <= it <= 14
type ModelNumber = Int where 0 <= it <= 1
type StepNumber = Int where 1 <= it <= step_count + 2
pub type Height = Int where 0 <= it <= 14  // 0, 7 and 14 are the points of the table of levels
type Rows = List<SmallRow> where it.size <= 8
type Withdrawals = [Request; step_count]
type AtMostTwo<T> = List<T> where it.size <= 2

pub data SmallModel {
  least: Width?,
  widths: [Width; 2],              // between the columns of its table
  gaps: AtMostTwo<(Flow, Width)>,  // the first forbidden flow is one above the first number
  megawatts: [[Megawatts; 3]; 3],
} where can_apply(gaps, (least else 0) + widths[0] + widths[1])

// Each gap begins below the last flow, or carries on from another. Any other is refused.
fn can_apply(gaps: [(Flow, Width)], last_flow: Int) -> Bool {
  gaps.all(((start, _)) => {
    start < last_flow or gaps.any(((from, width)) => from < start <= from + width + 1)
  })
}

pub data SmallStep { inflow: Flow, turbine: Request, spill: Flow }

pub data SmallDam {
  dead: Litres?,
  stored: Litres,
  room: Litres,
  above_full: Litres?,
  bottom_level: Millimetres,
  rises: [Millimetres; 2],
  fall: Millimetres,
  turbines: [ModelNumber?; 3],
  min_flow: Flow,
  ramp_up: Ramp?,
  ramp_down: Ramp?,
  max_spill: Flow?,
  delay_minutes: Minutes,
  earlier_flow: Flow,
  steps: [SmallStep; step_count],
}

pub type SmallLimit =
  | turbine_out(Width)
  | min_flow(Flow)
  | max_spill(Flow)
  | max_level(Height, Height?)
  | min_level(Height, Height?)

pub data SmallRow { limit: SmallLimit, ends: [StepNumber; 2] }

pub fn SmallRow.from(self) -> Int { min(@ends[0], @ends[1]) }
pub fn SmallRow.to(self) -> Int { max(@ends[0], @ends[1]) }

pub data SmallChain {
  step_minutes: Width,
  models: [SmallModel; 2],
  dams: [SmallDam; 3],
  limits: [Rows; 3]?,               // for each dam, if there's a file of them
  withdrawals: [Withdrawals?; 3]?,  // optional twice, so that many chains have none at all
} where may_follow(dams[0], dams[1]) and may_follow(dams[1], dams[2])

// A dam that's wholly above the one before it is refused.
fn may_follow(first: SmallDam, next: SmallDam) -> Bool {
  next.bottom_level <= first.bottom_level + first.rises[0] + first.rises[1]
}

pub fn SmallChain.withdrawals_of(self, dam: Int) -> Withdrawals? { (try @withdrawals)[dam] }

pub fn SmallChain.has_withdrawals(self) -> Bool {
  [0, 1, 2].any(at => @withdrawals_of(at) is not none)
}

// Leaves out outages of turbines that the dam doesn't have.
pub fn SmallChain.rows(self, dam: Int) -> List<SmallRow> {
  (@limits else return [])[dam].filter(row => {
    not (row.limit is :turbine_out(place) and place > @dams[dam].model_numbers().size)
  })
}

pub const dam_names: List<Text> = ["Upper", `Mill, "old"`, "Lågen"]

// These cover every head that a small dam can have.
pub const heads: List<Int> = [0, 7000, 27_000]

pub fn SmallModel.flows(self) -> List<Int> {
  first = @least else 0
  [first, first + @widths[0], first + @widths[0] + @widths[1]]
}

// A table can't give power for a flow of 0.
pub fn SmallModel.entry(self, row: Int, column: Int) -> Int {
  if column == 0 and @least is none { 0 } else { @megawatts[row][column] }
}

pub fn SmallDam.min_volume(self) -> Int { @dead else 0 }
pub fn SmallDam.initial_volume(self) -> Int { @min_volume() + @stored }

// There's always room for a litre a second, for the longest step.
pub fn SmallDam.max_volume(self) -> Int { max(@initial_volume() + @room, @min_volume() + 180) }

pub fn SmallDam.table_volumes(self) -> List<Int> {
  top = @max_volume() + (@above_full else 0)
  [0, top / 3, top]
}

// Some are below sea level.
pub fn SmallDam.table_levels(self) -> List<Int> {
  bottom = @bottom_level - 2000
  [bottom, bottom + @rises[0], bottom + @rises[0] + @rises[1]]
}

pub fn SmallDam.level(self, height: Height) -> Int {
  @table_levels()[0] + @rises[0] * min(height, 7) / 7 + @rises[1] * max(height - 7, 0) / 7
}

pub fn SmallDam.tailwater_level(self) -> Int { @table_levels()[0] - @fall }
pub fn SmallDam.model_numbers(self) -> List<Int> { @turbines.filter_map(number => number) }

// Writes litres as m³, or millimetres as metres.
pub fn thousandths(number: Int) -> Text {
  sign = if number < 0 { "-" } else { "" }
  "{sign}{number.abs() / 1000}.{(number.abs() % 1000).zero_pad(3)}"
}

fn listed(items: [Text]) -> Text { "[{items.join(", ")}]" }
fn field(name: Str, value: Str) -> Text { "{json.quote(name)}: {value}" }
fn object(fields: [Text]) -> Text { "\{{fields.join(", ")}}" }

// A field that's none is left out.
fn numbers(fields: [(Str, Int?)]) -> List<Text> {
  fields.filter_map(((name, number)) => field(name, thousandths(try number)))
}

// With a `cut`, each forbidden range is written as two that touch, up to that far above its start.
fn SmallModel.ranges(self, cut: Width?) -> List<(Int, Int)> {
  @gaps.flat_map(((from, width)) => {
    to = from + width + 1
    joint = from + min(cut else return [(from, to)], width)
    [(joint, to), (from, joint)]
  })
}

fn SmallModel.json_text(self, cut: Width?) -> Text {
  rows = [0, 1, 2].map(row => listed([0, 1, 2].map(column => "{@entry(row, column)}")))
  power = object([
    field("flows", listed(@flows().map(thousandths))),
    field("heads", listed(heads.map(thousandths))),
    field("megawatts", listed(rows)),
  ])
  gaps = @ranges(cut).map(((from, to)) => object(numbers([("from", from), ("to", to)])))
  object([field("power", power), field("forbidden", listed(gaps))])
}

fn SmallDam.json_text(self, name: Str) -> Text {
  levels = [0, 1, 2].map(at => {
    object(numbers([("volume", @table_volumes()[at]), ("level", @table_levels()[at])]))
  })

  amounts = numbers([
    ("min_volume", @dead),
    ("max_volume", @above_full.map(_ => @max_volume())),
    ("initial_volume", @initial_volume()),
    ("initial_release", @earlier_flow),
    ("tailwater_level", @tailwater_level()),
    ("min_flow", @min_flow),
    ("ramp_up_per_hour", @ramp_up),
    ("ramp_down_per_hour", @ramp_down),
    ("max_spill", @max_spill),
  ])
  object(
    amounts + [
      field("name", json.quote(name)),
      field("levels", listed(levels)),
      field("turbines", listed(@model_numbers().map(number => json.quote("model {number}")))),
      field("delay_minutes", "{@delay_minutes}"),
    ]
  )
}

pub fn SmallChain.dams_file(self, cut: Width? = none) -> Text {
  models = [0, 1].map(at => field("model {at}", @models[at].json_text(cut)))
  object([
    field("step_minutes", "{@step_minutes}"),
    field("turbine_models", object(models)),
    field("dams", listed([0, 1, 2].map(at => @dams[at].json_text(dam_names[at])))),
  ])
}

data Column { heading: Text, flows: List<Int> }

fn SmallChain.column(self, at: Int, kind: Str, flow: fn(SmallStep) -> Int) -> Column {
  Column { heading: "{dam_names[at]} {kind}", flows: @dams[at].steps.map(flow) }
}

fn quoted(cell: Str) -> Text { "\"{cell.replace("\"", "\"\"")}\"" }

fn sheet(columns: [Column]) -> Text {
  headings = columns.map(column => quoted(column.heading))
  var text = "step,{headings.join(",")}\n"
  for time in 0..step_count {
    text.add("{time + 1},{columns.map(column => thousandths(column.flows[time])).join(",")}\n")
  }

  text
}

// The columns aren't in the order of the dams.
fn SmallChain.inflows_file(self) -> Text {
  var columns = [2, 0, 1].map(at => @column(at, "inflow", step => step.inflow))
  for at, name in dam_names {
    flows = @withdrawals_of(at) else continue
    columns.insert(at, Column { heading: "{name} withdrawal", flows: flows.map(flow => Int(flow)) })
  }

  sheet(columns)
}

// A dam that never spills has no column for it.
fn SmallChain.schedule_file(self) -> Text {
  spills = [0, 1, 2].map(at => @column(at, "spill", step => step.spill))
  turbines = [1, 2, 0].map(at => @column(at, "turbine", step => step.turbine))
  sheet(spills.filter(column => column.flows.sum() > 0) + turbines)
}

// A level on a single step is just its start.
fn SmallDam.level_text(self, row: SmallRow, start: Height, end: Height?) -> Text {
  first = thousandths(@level(start))
  if end is some(last) and row.from() < row.to() {
    "{first} to {thousandths(@level(last))}"
  } else {
    first
  }
}

// The lines of the file of limits, below its header.
pub fn SmallChain.limit_lines(self) -> List<Text> {
  [0, 1, 2].flat_map(at => @rows(at).map(row => {
    (limit, value) = match row.limit {
      :turbine_out(place) => ("turbine_out", "{place}")
      :min_flow(flow) => ("min_flow", thousandths(flow))
      :max_spill(flow) => ("max_spill", thousandths(flow))
      :max_level(start, end) => ("max_level", @dams[at].level_text(row, start, end))
      :min_level(start, end) => ("min_level", @dams[at].level_text(row, start, end))
    }

    "{quoted(dam_names[at])},{limit},{row.from()},{row.to()},{value}"
  }))
}

pub fn SmallChain.files(self) -> Files {
  Files {
    dams: @dams_file(),
    inflows: @inflows_file(),
    schedule: @schedule_file(),
    limits: if @limits is none { none } else { limits_csv(@limit_lines()) },
  }
}
