{
  "travelers": [
    { "name": "Ann", "fare": "economy" },
    { "name": "Bob", "fare": "economy" },
    { "name": "Cy", "fare": "infant" }
  ],
  "bags": [
    { "tag": "red", "kg": 22, "size_cm": 150 },
    { "tag": "blue", "kg": 21, "size_cm": 150 },
    { "tag": "buggy", "kg": 8, "size_cm": 170, "kind": "stroller" },
    { "tag": "long", "kg": 12, "size_cm": 215, "kind": "skis" },
    { "tag": "short", "kg": 6, "size_cm": 215, "kind": "skis" }
  ]
}
