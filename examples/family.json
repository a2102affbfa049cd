{
  "travelers": [
    { "name": "Ann", "fare": "economy", "membership": "gold" },
    { "name": "Bob", "fare": "economy", "prepaid": [23] },
    { "name": "Cy", "fare": "saver" }
  ],
  "bags": [
    { "tag": "red", "kg": 18, "size_cm": 150 },
    { "tag": "blue", "kg": 27.5, "size_cm": 155 },
    { "tag": "green", "kg": 22, "size_cm": 150 },
    { "tag": "trunk", "kg": 33, "size_cm": 190 },
    { "tag": "skis", "kg": 12, "size_cm": 215 },
    { "tag": "black", "kg": 21, "size_cm": 148 },
    { "tag": "duffel", "kg": 9.4, "size_cm": 120 }
  ]
}
