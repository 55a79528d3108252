{
  "phrases": [
    {
      "name": "Skip threes",
      "starts_on": "left",
      "counts": [
        {
          "foot": "left",
          "move": "hop",
          "at": {
            "x": -1,
            "y": 0
          },
          "turn": 0
        },
        {
          "foot": "right",
          "move": "step",
          "at": {
            "x": 0,
            "y": 2
          },
          "turn": 0
        },
        {
          "foot": "left",
          "move": "step",
          "at": {
            "x": 0,
            "y": 1
          },
          "turn": 0
        },
        {
          "foot": "right",
          "move": "step",
          "at": {
            "x": 0,
            "y": 3
          },
          "turn": 0
        }
      ]
    },
    {
      "name": "Side sevens",
      "starts_on": "left",
      "counts": [
        {
          "foot": "left",
          "move": "hop",
          "at": {
            "x": -1,
            "y": 0
          },
          "turn": 0
        },
        {
          "foot": "right",
          "move": "step",
          "at": {
            "x": 0,
            "y": -1
          },
          "turn": 0
        },
        {
          "foot": "left",
          "move": "step",
          "at": {
            "x": -2,
            "y": 0
          },
          "turn": 0
        },
        {
          "foot": "right",
          "move": "step",
          "at": {
            "x": -2,
            "y": -1
          },
          "turn": 0
        },
        {
          "foot": "left",
          "move": "step",
          "at": {
            "x": -3,
            "y": 0
          },
          "turn": 0
        },
        {
          "foot": "right",
          "move": "step",
          "at": {
            "x": -3,
            "y": -1
          },
          "turn": 0
        },
        {
          "foot": "left",
          "move": "step",
          "at": {
            "x": -4,
            "y": 0
          },
          "turn": 0
        },
        {
          "foot": "right",
          "move": "step",
          "at": {
            "x": -4,
            "y": -1
          },
          "turn": 0
        }
      ]
    },
    {
      "name": "Point and turn",
      "starts_on": "left",
      "counts": [
        {
          "foot": "right",
          "move": "point",
          "at": {
            "x": 1,
            "y": 2
          },
          "turn": 0
        },
        {
          "foot": "left",
          "move": "hop",
          "at": {
            "x": -1,
            "y": 0
          },
          "turn": 0
        },
        {
          "foot": "right",
          "move": "touch",
          "at": {
            "x": 0,
            "y": -1
          },
          "turn": 0
        },
        {
          "foot": "right",
          "move": "step",
          "at": {
            "x": 1,
            "y": 1
          },
          "turn": 1
        },
        {
          "foot": "left",
          "move": "point",
          "at": {
            "x": 2,
            "y": 2
          },
          "turn": 0
        },
        null,
        {
          "foot": "left",
          "move": "step",
          "at": {
            "x": 3,
            "y": 1
          },
          "turn": 0
        },
        {
          "foot": "right",
          "move": "step",
          "at": {
            "x": 4,
            "y": 1
          },
          "turn": 0
        }
      ]
    }
  ],
  "dances": [
    {
      "name": "First reel",
      "parts": [
        {
          "phrase": 0,
          "side": "as_written"
        },
        {
          "phrase": 0,
          "side": "mirrored"
        },
        {
          "phrase": 2,
          "side": "as_written"
        },
        {
          "phrase": 1,
          "side": "mirrored"
        },
        {
          "phrase": 2,
          "side": "as_written"
        },
        {
          "phrase": 0,
          "side": "mirrored"
        }
      ]
    }
  ]
}
