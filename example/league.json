{
  "series": [
    { "id": "east", "best_of": 5, "teams": ["Hawks", "Owls"] },
    { "id": "west", "best_of": 5, "teams": ["Bears", "Wolves"] }
  ],
  "broadcasters": [
    {
      "id": "north",
      "name": "North Sports",
      "channels": [
        { "id": "one.north.example", "overflow": ["two.north.example"] },
        { "id": "two.north.example" }
      ]
    },
    { "id": "metro", "name": "Metro TV", "channels": [{ "id": "metro.example" }] }
  ]
}
