{
  "step_minutes": 60,
  "turbine_models": {
    "francis": {
      "power": {
        "flows": [15, 40, 60, 100],
        "heads": [60, 80, 100],
        "megawatts": [
          [5.8, 19.5, 31.8, 52.4],
          [7.9, 26.7, 43.3, 71.4],
          [9.6, 32.6, 53.0, 87.3]
        ]
      },
      "forbidden": [{"from": 30, "to": 70}]
    },
    "kaplan": {
      "power": {
        "flows": [20, 80, 160],
        "heads": [18, 26],
        "megawatts": [
          [2.9, 13.0, 25.4],
          [4.2, 18.8, 36.7]
        ]
      }
    }
  },
  "dams": [
    {
      "name": "Highgate",
      "levels": [
        {"volume": 0, "level": 380},
        {"volume": 10000000, "level": 410},
        {"volume": 30000000, "level": 430},
        {"volume": 60000000, "level": 445}
      ],
      "min_volume": 10000000,
      "initial_volume": 42000000,
      "initial_release": 25,
      "tailwater_level": 348,
      "turbines": ["francis", "francis"],
      "min_flow": 20,
      "ramp_up_per_hour": 80,
      "ramp_down_per_hour": 80,
      "max_spill": 900,
      "delay_minutes": 150
    },
    {
      "name": "Millrace",
      "levels": [
        {"volume": 0, "level": 210},
        {"volume": 1500000, "level": 216}
      ],
      "initial_volume": 300000,
      "initial_release": 50,
      "tailwater_level": 191,
      "turbines": ["kaplan"],
      "min_flow": 45,
      "ramp_up_per_hour": 60,
      "ramp_down_per_hour": 60,
      "delay_minutes": 0
    }
  ]
}
