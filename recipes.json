{
  "dark": {
    "melt": { "low": 45, "high": 50, "aim": 47.5, "hold_seconds": 300 },
    "cool": { "low": 27, "high": 28, "aim": 27.5, "hold_seconds": 120 },
    "rewarm": { "low": 31, "high": 32, "aim": 31.5, "hold_seconds": 60 },
    "limit": 33,
    "working_seconds": 14400,
    "floor": 29,
    "cold_seconds": 300
  },
  "milk": {
    "melt": { "low": 40, "high": 45, "aim": 42.5, "hold_seconds": 300 },
    "cool": { "low": 26, "high": 27, "aim": 26.5, "hold_seconds": 120 },
    "rewarm": { "low": 29, "high": 30, "aim": 29.5, "hold_seconds": 60 },
    "limit": 31,
    "working_seconds": 14400,
    "floor": 27,
    "cold_seconds": 300
  },
  "white": {
    "melt": { "low": 40, "high": 43, "aim": 41.5, "hold_seconds": 300 },
    "cool": { "low": 25, "high": 26, "aim": 25.5, "hold_seconds": 120 },
    "rewarm": { "low": 28, "high": 29, "aim": 28.5, "hold_seconds": 60 },
    "limit": 30,
    "working_seconds": 14400,
    "floor": 26,
    "cold_seconds": 300
  }
}
