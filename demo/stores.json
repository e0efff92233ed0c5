{
  "Harbor": {
    "gateway": "http://127.0.0.1:8470/Harbor/gateway",
    "registers": {"1": "http://127.0.0.1:8470/Harbor/1", "2": "http://127.0.0.1:8470/Harbor/2"}
  },
  "Hilltop": {
    "gateway": "http://127.0.0.1:8470/Hilltop/gateway",
    "registers": {"1": "http://127.0.0.1:8470/Hilltop/1"}
  }
}
