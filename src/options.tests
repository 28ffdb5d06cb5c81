test "every option reaches the scenario" {
  chosen = Options {
    nodes: 2,
    submissions: 3,
    activity: 4,
    withdrawn: 5,
    budget: ByteCount { bytes: 6 },
    interval: 7h,
    clock_error: 8s,
    faults: 9,
    seed: 10,
    by_node: false,
    list: false,
  }

  expect chosen.scenario() == Scenario {
    nodes: 2,
    submissions: 3,
    activity: 4,
    withdrawn: 5,
    budget: 6,
    interval: 7h,
    clock_error: 8s,
    faults: 9,
    seed: 10,
  }
}
