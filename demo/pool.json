{
  "memory_budget_mb": 512,
  "languages": {
    "python": {
      "version": "3",
      "command": ["python3", "-I", "runner.py"],
      "memory_mb": 128,
      "min_ready": 2
    },
    "shell": {
      "version": "posix",
      "command": ["sh", "-c", "sleep 1; echo ready; exec sh"],
      "memory_mb": 16
    }
  },
  "contests": {
    "final": {
      "starts": "2020-01-01T00:00:00Z",
      "ends": "2100-01-01T00:00:00Z",
      "submissions_per_minute": {"python": 30}
    }
  }
}
