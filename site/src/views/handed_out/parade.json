{
  "title": "Ala \"7\" · São João",
  "formations": [
    {
      "id": 3,
      "name": "Bands",
      "picture": [
        "",
        "......YYGGBR",
        "......YYGGBR",
        "......YYGGBR",
        "......YYGGBR"
      ],
      "beats": 16
    },
    {
      "id": 1,
      "name": "Reversed",
      "picture": [
        "",
        "......RBGGYY",
        "......RBGGYY",
        "......RBGGYY",
        "......RBGGYY"
      ],
      "beats": 7
    },
    {
      "id": 7,
      "name": "Confetti",
      "picture": [
        "",
        ".......GYRGBY",
        ".......YBGYGR",
        ".......RGYBYG",
        ".......GYBGRY"
      ],
      "beats": 6
    },
    {
      "id": 2,
      "name": "Arrow",
      "picture": [
        "....Y.G.B",
        "R....Y.G.B",
        "......Y.G",
        "R......Y.G",
        "R......Y.G",
        "......Y.G",
        "R....Y.G.B",
        "....Y.G.B"
      ],
      "beats": 9
    }
  ],
  "rhythm": {
    "pace": 2,
    "march_gap": 2
  },
  "tempo": 96
}
