{
  "dark": {
    "melt": { "low": 45, "high": 50, "hold_seconds": 300 },
    "cool": { "low": 27, "high": 28, "hold_seconds": 120 },
    "rewarm": { "low": 31, "high": 32, "hold_seconds": 60 },
    "limit": 33,
    "working_seconds": 14400,
    "floor": 29,
    "cold_seconds": 300
  },
  "milk": {
    "melt": { "low": 40, "high": 45, "hold_seconds": 300 },
    "cool": { "low": 26, "high": 27, "hold_seconds": 120 },
    "rewarm": { "low": 29, "high": 30, "hold_seconds": 60 },
    "limit": 31,
    "working_seconds": 14400,
    "floor": 27,
    "cold_seconds": 300
  },
  "white": {
    "melt": { "low": 40, "high": 43, "hold_seconds": 300 },
    "cool": { "low": 25, "high": 26, "hold_seconds": 120 },
    "rewarm": { "low": 28, "high": 29, "hold_seconds": 60 },
    "limit": 30,
    "working_seconds": 14400,
    "floor": 26,
    "cold_seconds": 300
  }
}
