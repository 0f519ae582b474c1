{
  "frame": {
    "width": 300,
    "height": 400
  },
  "lead_width": 1.6,
  "lines": [
    {
      "from": {
        "x": 0,
        "y": 330
      },
      "to": {
        "x": 150,
        "y": 330
      },
      "bend": -12
    },
    {
      "from": {
        "x": 150,
        "y": 330
      },
      "to": {
        "x": 300,
        "y": 330
      },
      "bend": 12
    },
    {
      "from": {
        "x": 150,
        "y": 330
      },
      "to": {
        "x": 150,
        "y": 400
      },
      "bend": 0
    },
    {
      "from": {
        "x": 150,
        "y": 330
      },
      "to": {
        "x": 150,
        "y": 200
      },
      "bend": 0
    },
    {
      "from": {
        "x": 150,
        "y": 200
      },
      "to": {
        "x": 90,
        "y": 80
      },
      "bend": -45
    },
    {
      "from": {
        "x": 150,
        "y": 200
      },
      "to": {
        "x": 210,
        "y": 80
      },
      "bend": 45
    },
    {
      "from": {
        "x": 90,
        "y": 80
      },
      "to": {
        "x": 150,
        "y": 130
      },
      "bend": -20
    },
    {
      "from": {
        "x": 210,
        "y": 80
      },
      "to": {
        "x": 150,
        "y": 130
      },
      "bend": 20
    },
    {
      "from": {
        "x": 150,
        "y": 130
      },
      "to": {
        "x": 150,
        "y": 200
      },
      "bend": 0
    },
    {
      "from": {
        "x": 125,
        "y": 99
      },
      "to": {
        "x": 150,
        "y": 45
      },
      "bend": -25
    },
    {
      "from": {
        "x": 175,
        "y": 99
      },
      "to": {
        "x": 150,
        "y": 45
      },
      "bend": 25
    },
    {
      "from": {
        "x": 150,
        "y": 290
      },
      "to": {
        "x": 40,
        "y": 230
      },
      "bend": 25
    },
    {
      "from": {
        "x": 150,
        "y": 290
      },
      "to": {
        "x": 40,
        "y": 230
      },
      "bend": -25
    },
    {
      "from": {
        "x": 150,
        "y": 270
      },
      "to": {
        "x": 260,
        "y": 210
      },
      "bend": 25
    },
    {
      "from": {
        "x": 150,
        "y": 270
      },
      "to": {
        "x": 260,
        "y": 210
      },
      "bend": -25
    },
    {
      "from": {
        "x": 150,
        "y": 45
      },
      "to": {
        "x": 150,
        "y": 0
      },
      "bend": 0
    },
    {
      "from": {
        "x": 90,
        "y": 80
      },
      "to": {
        "x": 40,
        "y": 0
      },
      "bend": 0
    },
    {
      "from": {
        "x": 210,
        "y": 80
      },
      "to": {
        "x": 260,
        "y": 0
      },
      "bend": 0
    },
    {
      "from": {
        "x": 40,
        "y": 230
      },
      "to": {
        "x": 0,
        "y": 210
      },
      "bend": 0
    },
    {
      "from": {
        "x": 93,
        "y": 153.5
      },
      "to": {
        "x": 0,
        "y": 120
      },
      "bend": 10
    }
  ],
  "pins": [
    {
      "label": {
        "number": 11,
        "color": "sky"
      },
      "at": {
        "x": 248.35778465083115,
        "y": 169.5
      }
    },
    {
      "label": {
        "number": 12,
        "color": "sky"
      },
      "at": {
        "x": 61.75217884379033,
        "y": 188
      }
    },
    {
      "label": {
        "number": 1,
        "color": "brown"
      },
      "at": {
        "x": 75,
        "y": 360.5
      }
    },
    {
      "label": {
        "number": 13,
        "color": "sky"
      },
      "at": {
        "x": 40.54827990479945,
        "y": 270
      }
    },
    {
      "label": {
        "number": 10,
        "color": "sky"
      },
      "at": {
        "x": 43.984375,
        "y": 76.75
      }
    },
    {
      "label": {
        "number": 2,
        "color": "brown"
      },
      "at": {
        "x": 225,
        "y": 372
      }
    },
    {
      "label": {
        "number": 9,
        "color": "blue"
      },
      "at": {
        "x": 192.625,
        "y": 39.60000000000001
      }
    },
    {
      "label": {
        "number": 8,
        "color": "blue"
      },
      "at": {
        "x": 107.375,
        "y": 39.60000000000001
      }
    },
    {
      "label": {
        "number": 3,
        "color": "rose"
      },
      "at": {
        "x": 118.79305620278461,
        "y": 140
      }
    },
    {
      "label": {
        "number": 4,
        "color": "rose"
      },
      "at": {
        "x": 181.2069437972154,
        "y": 140
      }
    },
    {
      "label": {
        "number": 6,
        "color": "green"
      },
      "at": {
        "x": 95,
        "y": 260
      }
    },
    {
      "label": {
        "number": 7,
        "color": "green"
      },
      "at": {
        "x": 205,
        "y": 240
      }
    },
    {
      "label": {
        "number": 5,
        "color": "yellow"
      },
      "at": {
        "x": 150,
        "y": 87.5
      }
    }
  ]
}
