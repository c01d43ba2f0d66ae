{
  "gauges": {
    "manaus": {"latitude": -3.1383, "longitude": -60.0272},
    "itacoatiara": {"latitude": -3.1475, "longitude": -58.4436}
  },
  "landings": {
    "market": {"latitude": -3.1428, "longitude": -60.0237},
    "fuel-barge": {"latitude": -3.1433, "longitude": -60.0229}
  }
}
