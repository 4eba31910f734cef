// A slow, plain simulator of small chains, written from README.md. It shares no code with the real
// one: it tries every release, finds each bound by counting, and moves water a minute at a time.
import ./small_chains {
  Height, SmallChain, SmallDam, SmallModel, SmallRow, SmallStep, heads, step_count,
}

// No small dam has a reason to spill more, except to reach a level or to ramp down from that.
const most_spill = 64

pub type Rule =
  | water
  | turbine_capacity
  | forbidden_range
  | spillway
  | overflow
  | min_flow
  | ramp_down
  | ramp_up
  | max_level
  | min_level

pub data Release { turbine: Int, spill: Int }
pub data Miss { release: Release, rule: Rule, bound: Int, by: Int }

pub data ModelStep {
  given: SmallStep,
  arrival: Int,
  wanted: Int,  // by the canal
  withdrawn: Int,
  released: Release,
  overflow: Int,
  shares: List<Int>,
  volume: Int,
  level: Int,
  head: Int,
  megawatts: F64,
  reasons: List<Miss>,
  failures: List<Miss>,
}

// `river` has the litres that entered it in each minute, oldest first.
pub data ModelDam { steps: List<ModelStep>, river: List<Int> }
pub data ModelRun { dams: List<ModelDam>, left_chain: Int }

pub fn ModelStep.is_changed(self) -> Bool {
  @released != Release { turbine: @given.turbine, spill: @given.spill }
}

fn settings(model: SmallModel) -> List<Int> {
  var safe: List<Int> = [0]
  for flow in model.flows()[0]..=model.flows()[2] {
    is_inside = model.gaps.any(((from, width)) => from < flow <= from + width)
    is_joint = model.gaps.any(((from, width)) => from + width + 1 == flow)
      and model.gaps.any(((from, _)) => from == flow)
    if not is_inside and not is_joint { safe.push(flow) }
  }

  safe
}

// Maps each total that turbines can take to its shares. The greatest list favors the earlier ones.
// A turbine that's out is none.
fn sharings(turbines: [SmallModel?]) -> Map<Int, List<Int>> {
  var lists: List<List<Int>> = [[]]
  for turbine in turbines {
    flows: List<Int> = turbine.map(settings) else [0]
    lists = lists.flat_map(shares => flows.map(flow => shares + [flow]))
  }

  Map.of(lists.sorted(), shares => (shares.sum(), shares))
}

// Millimetres, as a fraction.
data Exact { over: Int, under: Int }

fn Exact.minus(self, other: Exact) -> Exact {
  Exact { over: @over * other.under - other.over * @under, under: @under * other.under }
}

// Fractions this small are never closer than floats can tell.
fn Exact.order(self) -> F64 { F64(@over) / F64(@under) }

fn along(xs: [Int], ys: [Int], x: Int) -> Exact {
  if x == xs[0] { return Exact { over: ys[0], under: 1 } }
  Exact { over: ys[0] * (xs[1] - x) + ys[1] * (x - xs[0]), under: xs[1] - xs[0] }
}

fn exact_level(dam: SmallDam, volume: Int) -> Exact {
  at = if volume <= dam.table_volumes()[1] { 0 } else { 1 }
  along(dam.table_volumes()[at..], dam.table_levels()[at..], volume)
}

fn limit_at(dam: SmallDam, row: SmallRow, start: Height, end: Height?, number: Int) -> Exact {
  along([row.from(), row.to()], [dam.level(start), dam.level(end else start)], number)
}

// One dam in one step.
data Situation {
  dam: SmallDam,
  capacity: Int,
  totals: List<Int>,
  min_flow: Int,
  max_spill: Int?,
  max_level: Exact?,
  min_level: Exact?,
  seconds: Int,
  number: Int,
  water: Int,
  previous: Int,
}

// What a ramp has allowed by the end of this step, less what it had by the end of the one before.
fn Situation.allowance(self, per_hour: Int) -> Int {
  per_hour * @number * @seconds / 3600 - per_hour * (@number - 1) * @seconds / 3600
}

fn Situation.keeps(self, rule: Rule, flow: Int) -> Bool {
  match rule {
    :water => @water - flow * @seconds >= @dam.min_volume()
    :turbine_capacity => flow <= @capacity
    :forbidden_range => @totals.has(flow)
    :spillway => flow <= (@max_spill else flow)
    :overflow => @water - flow * @seconds <= @dam.max_volume()
    :min_flow => flow >= @min_flow
    :ramp_down => @dam.ramp_down.map(ramp => @previous - flow <= @allowance(ramp)) else true
    :ramp_up => @dam.ramp_up.map(ramp => flow - @previous <= @allowance(ramp)) else true
    :max_level | :min_level => panic("a level isn't judged by a flow")
  }
}

fn Situation.volume_after(self, total: Int) -> Int {
  max(@water - @nearest(:overflow, total) * @seconds, @dam.min_volume())
}

fn Situation.level_miss(self, rule: Rule, release: Release) -> Miss? {
  limit = try if rule is :max_level { @max_level } else { @min_level }
  level = exact_level(@dam, @volume_after(release.turbine + release.spill))
  past = if rule is :max_level { level.minus(limit) } else { limit.minus(level) }
  if past.over <= 0 { return none }
  bound = (limit.order() + 0.5).floor().to_int() else panic("a level is small")
  Miss { release, rule, bound, by: past.over.ceil_div(past.under) }
}

// The nearest flow that keeps a rule, and the lower of two that are as near.
fn Situation.nearest(self, rule: Rule, flow: Int) -> Int {
  var by = 0
  loop {
    if @keeps(rule, flow - by) { return flow - by }
    if @keeps(rule, flow + by) { return flow + by }
    by += 1
  }
}

fn Situation.misses(self, release: Release) -> List<Miss> {
  total = release.turbine + release.spill
  Rule.all.filter_map(rule => {
    if rule is :forbidden_range and release.turbine > @capacity { return none }
    flow = match rule {
      :turbine_capacity | :forbidden_range => release.turbine
      :max_level | :min_level => return @level_miss(rule, release)
      :spillway => release.spill
      :water | :overflow => total
      :min_flow | :ramp_down | :ramp_up => @nearest(:overflow, total)
    }

    bound = @nearest(rule, flow)
    if bound == flow { none } else { Miss { release, rule, bound, by: (bound - flow).abs() } }
  })
}

// The best release if only `rules` and the turbines' capacity applied.
fn Situation.best(self, asked: Release, rules: [Rule]) -> Release {
  most = max(most_spill, max(@water / @seconds + 1, @previous))
  faults = List.filled_by(@capacity + most + 1, total => {
    river = if rules.has(:overflow) { @nearest(:overflow, total) } else { total }
    [min_flow, fall, rise] = [Rule.min_flow, :ramp_down, :ramp_up].map(rule => {
      if rules.has(rule) { (@nearest(rule, river) - river).abs() } else { 0 }
    }) else panic("there are three")

    // Of two totals that miss a level, the one that leaves a volume nearer to it is better.
    release = Release { turbine: 0, spill: total }
    is_high = rules.has(:max_level) and @level_miss(:max_level, release) is not none
    is_low = rules.has(:min_level) and @level_miss(:min_level, release) is not none
    high = if is_high { 1 + @volume_after(total) } else { 0 }
    low = if is_low { 1 + @water - @volume_after(total) } else { 0 }
    (river - total, min_flow, fall, rise, high, low)
  })

  var ranks = List<((Int, Int, Int, Int, Int, Int), Int, Int, Int)>()
  for turbine in 0..=@capacity {
    if rules.has(:forbidden_range) and not @keeps(:forbidden_range, turbine) { continue }
    for spill in 0..=most {
      if rules.has(:spillway) and not @keeps(:spillway, spill) { break }
      if rules.has(:water) and not @keeps(:water, turbine + spill) { break }
      distance = (turbine - asked.turbine).abs() + (spill - asked.spill).abs()
      ranks.push((faults[turbine + spill], distance, spill, turbine))
    }
  }

  (_, _, spill, turbine) = ranks.min() else panic("releasing nothing is always possible")
  Release { turbine, spill }
}

// What the request breaks, then what mending that breaks, and so on.
fn Situation.reasons(self, asked: Release) -> List<Miss> {
  var found = List<Miss>(), tried = asked
  loop {
    fresh = @misses(tried).filter(miss => found.all(known => known.rule != miss.rule))
    if fresh.is_empty() { return found }
    found.append(fresh)
    tried = @best(asked, found.map(miss => miss.rule))
  }
}

// Reads a table of three points along its straight lines.
fn read(xs: [Int], ys: [F64], x: Int) -> F64 {
  at = if x <= xs[1] { 0 } else { 1 }
  ys[at] + (ys[at + 1] - ys[at]) * F64(x - xs[at]) / F64(xs[at + 1] - xs[at])
}

// The numbers are so small that a float holds half a millimetre exactly.
pub fn level_of(dam: SmallDam, volume: Int) -> Int {
  exact = read(dam.table_volumes(), dam.table_levels().map(level => F64(level)), volume)
  (exact + 0.5).floor().to_int() else panic("a level is small")
}

fn power_of(model: SmallModel, flow: Int, head: Int) -> F64 {
  if flow == 0 { return 0 }
  at_head = [0, 1, 2].map(column => {
    read(heads, [0, 1, 2].map(row => F64(model.entry(row, column))), head)
  })

  read(model.flows(), at_head, flow)
}

fn next_step(
  small: SmallChain,
  dam: SmallDam,
  rows: [SmallRow],
  done: [ModelStep],
  arrival: Int,
  wanted: Int,
) -> ModelStep {
  given = dam.steps[done.size]
  in_force = rows.filter(row => row.from() <= done.size + 1 <= row.to())
  seconds = small.step_minutes * 60
  stored = done.last()?.volume else dam.initial_volume()
  turbines = dam.model_numbers().map(number => small.models[number])
  working: List<SmallModel?> = List.filled_by(turbines.size, at => {
    if in_force.any(row => row.limit == :turbine_out(at + 1)) { none } else { turbines[at] }
  })

  var water = stored + arrival + given.inflow * seconds, withdrawn = 0
  while withdrawn < wanted and water - seconds >= dam.min_volume() {
    water -= seconds
    withdrawn += 1
  }

  shares_of = sharings(working)
  situation = Situation {
    dam,
    capacity: working.filter_map(turbine => turbine).sum(turbine => turbine.flows()[2]),
    totals: shares_of.keys(),
    min_flow: in_force
        .filter_map(row => if row.limit is :min_flow(flow) { Int(flow) } else { none })
        .max()
      else dam.min_flow,
    max_spill: in_force
        .filter_map(row => if row.limit is :max_spill(flow) { Int(flow) } else { none })
        .min()
      else dam.max_spill,
    max_level: in_force
      .filter_map(row => {
        :max_level(start, end) = row.limit else return none
        limit_at(dam, row, start, end, done.size + 1)
      })
      .min_by(limit => limit.order()),
    min_level: in_force
      .filter_map(row => {
        :min_level(start, end) = row.limit else return none
        limit_at(dam, row, start, end, done.size + 1)
      })
      .max_by(limit => limit.order()),
    seconds,
    number: done.size + 1,
    water,
    previous: done.last().map(step => step.outflow()) else dam.earlier_flow,
  }

  asked = Release { turbine: given.turbine, spill: given.spill }
  released = situation.best(asked, Rule.all)
  outflow = situation.nearest(:overflow, released.turbine + released.spill)
  volume = situation.water - outflow * seconds
  head = level_of(dam, (stored + volume) / 2) - dam.tailwater_level()
  shares = shares_of[released.turbine]
  ModelStep {
    given,
    arrival,
    wanted,
    withdrawn,
    released,
    overflow: outflow - released.turbine - released.spill,
    shares,
    volume,
    level: level_of(dam, volume),
    head,
    megawatts: List.filled_by(shares.size, at => power_of(turbines[at], shares[at], head)).sum(),
    reasons: situation.reasons(asked),
    failures: situation.misses(released),
  }
}

fn ModelStep.outflow(self) -> Int { @released.turbine + @released.spill + @overflow }

// Unlike the real one, it takes all the dams through each step before it starts the next.
pub fn run(small: SmallChain) -> ModelRun {
  var left_chain = 0
  var dams = small.dams.map(dam => {
    ModelDam { steps: [], river: List.filled(dam.delay_minutes, dam.earlier_flow * 60) }
  })

  for time in 0..step_count {
    var arriving = 0
    for at, dam in small.dams {
      wanted = small.withdrawals_of(at).map(flows => Int(flows[time])) else 0
      step = next_step(small, dam, small.rows(at), dams[at].steps, arriving, wanted)
      arriving = 0
      for _ in 0..small.step_minutes {
        dams[at].river.push(step.outflow() * 60)
        arriving += dams[at].river.remove(0)
      }

      dams[at].steps.push(step)
    }

    left_chain += arriving
  }

  ModelRun { dams, left_chain }
}
