{
  "features": [
    {"name": "colour", "question": "What colour is the body?", "choices": ["white", "black", "steel"]},
    {"name": "plug", "question": "Which kind of plug is fitted?", "choices": ["uk", "eu"]}
  ],
  "runs": [
    {"model": "K200", "first": "KT24-0000", "last": "KT24-4999", "features": {"colour": ["white"], "plug": ["uk"]}},
    {"model": "K200", "first": "KT24-5000", "last": "KT24-9999", "features": {"colour": ["black"], "plug": ["uk"]}},
    {"model": "K300", "first": "KT25-0000", "last": "KT25-1999", "features": {"colour": ["steel"], "plug": ["eu"]}},
    {"model": "T10", "first": "TS-0000", "last": "TS-7999", "features": {"colour": ["white", "black"]}}
  ],
  "recalls": [
    {
      "id": "handle",
      "remedy": "replacement",
      "advice": "The handle can come off. Stop using the kettle.",
      "ranges": [{"model": "K200", "first": "KT24-3000", "last": "KT24-4999"}]
    },
    {
      "id": "cord",
      "remedy": "repair",
      "advice": "The cord can overheat. Unplug the kettle.",
      "ranges": [
        {"first": "KT24-4500", "last": "KT24-4999"},
        {"first": "KT25-0500", "last": "KT25-1499"}
      ]
    }
  ]
}
