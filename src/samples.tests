// Values that several modules' tests share.
import ./bands { Band }
import ./constraints { Constraints }
import ./dam { Dam, Planned }
import ./gauge { Gauge }
import ./planner_files { Files, TestDam, straight_table }
import ./release { Bounds, Release }
import ./river { River }
import ./tables { LevelPoint, LevelTable, PowerTable }
import ./turbines { ForbiddenRange, Powerhouse, Turbine }
import ./units { Flow, GivenFlow, Metres }

// One turbine of 100 m³/s, which may not run between 40 and 60.
pub const one_turbine: List<Band> = [Band { low: 0, high: 40 }, Band { low: 60, high: 100 }]

pub const loose = Bounds {
  available: 1000,
  surplus: 0,
  turbine_capacity: 100,
  max_spill: none,
  min_flow: 0,
  ramp_floor: 0,
  ramp_ceiling: none,
}

const any_table: LevelTable = [
  LevelPoint { volume: 0, level: 0 },
  LevelPoint { volume: 1, level: 1 },
]

// For a dam with no limits on its level, whose gauge is never read.
pub fn without_levels(bounds: Bounds, turbine_flows: [Band] = one_turbine) -> Constraints {
  gauge = Gauge {
    points: any_table,
    step_seconds: 1,
    min_volume: 0,
    water: 0,
    max_level: none,
    min_level: none,
  }

  Constraints(turbine_flows, bounds, gauge)
}

// A half-full dam with hourly steps and that one turbine. A flow of 10 m³/s for a step moves its
// level by 1 m, and its power in megawatts is the flow times the head, divided by 100.
pub fn sample_dam() -> Dam {
  Dam {
    name: "Sample",
    step_seconds: 3600,
    levels: [LevelPoint { volume: 0, level: 100 }, LevelPoint { volume: 720_000, level: 120 }],
    min_volume: 0,
    max_volume: 720_000,
    initial_volume: 360_000,
    tailwater_level: 50,
    min_flow: 0,
    ramp_up_per_hour: none,
    ramp_down_per_hour: none,
    max_spill: none,
    powerhouse: Frozen.of(Powerhouse([
      Turbine { min_flow: 0, max_flow: 100, forbidden: [ForbiddenRange { from: 40, to: 60 }] },
    ])),
    power_tables: [PowerTable { flows: [0, 100], heads: [0, 100], megawatts: [[0, 0], [0, 100]] }],
    river: River { delay_seconds: 0, earlier_flow: 0 },
  }
}

pub fn planned(
  inflow: GivenFlow,
  turbine: Flow,
  spill: Flow = 0,
  withdrawal: GivenFlow = 0,
) -> Planned {
  Planned { inflow, withdrawal, asked: Release { turbine, spill } }
}

// It holds 100 m³/s for an hour. Its turbine takes up to 50 m³/s, and vibrates from 25 to 35.
pub const upper = TestDam {
  name: "Upper",
  levels: straight_table(360_000),
  initial_volume: 180_000,
  turbines: ["unit"],
}

// A file with two dams, the first of which has every optional field. It's written by hand, since
// tests name its lines and edit its text. Write any other with `planner_files.dams_file`.
pub const two_dams = `
  {
    "step_minutes": 60,
    "turbine_models": {
      "francis": {
        "power": {"flows": [0, 100], "heads": [0, 100], "megawatts": [[0, 0], [0, 100]]},
        "forbidden": [{"from": 40, "to": 60}]
      }
    },
    "dams": [
      {
        "name": "Upper",
        "levels": [{"volume": 0, "level": 100}, {"volume": 7.2e5, "level": 120}],
        "min_volume": 36000, "max_volume": 684000, "initial_volume": 360000,
        "initial_release": 20, "tailwater_level": 50, "turbines": ["francis"],
        "min_flow": 10, "ramp_up_per_hour": 30, "ramp_down_per_hour": 35, "max_spill": 200,
        "delay_minutes": 90
      },
      {
        "name": "Lower",
        "levels": [{"volume": 0, "level": 40}, {"volume": 360000, "level": 50}],
        "initial_volume": 18000,
        "initial_release": 25, "tailwater_level": 20, "turbines": ["francis", "francis"],
        "min_flow": 25,
        "delay_minutes": 0
      }
    ]
  }
  `

// Upper is asked to rise too fast, into its forbidden range. Lower runs dry in step 2.
pub const two_dam_files = Files {
  dams: two_dams,
  inflows: "step,Upper inflow,Lower inflow\n1,20,0\n2,20,0\n3,20,1\n",
  schedule: "step,Upper turbine,Lower turbine,Lower spill\n1,20,25,0\n2,70,25,0\n3,40,25,2\n",
}

pub const csv_heading = "step,dam,inflow_m3s,arriving_m3s,asked_turbine_m3s,turbine_m3s,asked_spill_m3s,spill_m3s,overflow_m3s,volume_m3,level_m,head_m,power_mw,energy_mwh,each_turbine_m3s,status,notes"
