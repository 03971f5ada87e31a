test "the dense dashboard has no holes" {
  expect draw(dashboard(true)) == """
    ┌──────────────────────────────────────────────────────────┐
    │ Harbor Bakery                                            │
    └──────────────────────────────────────────────────────────┘
    ┌───────────┐ ┌─────────────────────────────┐ ┌────────────┐
    │ All shops │ │ 1 Sales                     │ │ 3 Ovens    │
    │           │ └─────────────────────────────┘ └────────────┘
    │           │ ┌─────────────────────────────┐ ┌────────────┐
    │           │ │ 2 Orders                    │ │ 4 Flour    │
    │           │ │                             │ └────────────┘
    │           │ │                             │ ┌────────────┐
    │           │ │                             │ │ 5 Staff    │
    └───────────┘ └─────────────────────────────┘ └────────────┘
    """
}
