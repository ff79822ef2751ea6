// Inputs that the tests of several modules share.

pub const league_json = """
  \{
    "series": [
      \{ "id": "east", "best_of": 3, "teams": ["Hawks", "Owls"] },
      \{ "id": "west", "best_of": 3, "teams": ["Bears", "Wolves"] }
    ],
    "broadcasters": [
      \{
        "id": "north",
        "name": "North TV",
        "channels": [\{ "id": "one", "overflow": ["two"] }, \{ "id": "two" }]
      },
      \{ "id": "south", "name": "South TV", "channels": [\{ "id": "solo" }] }
    ]
  }
  """
