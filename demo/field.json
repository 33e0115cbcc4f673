{
  "docks": 1,
  "reserve_wh": 10,
  "rows": [
    {"mouth_cm": 1000, "length_cm": 8000},
    {"mouth_cm": 1150, "length_cm": 8000},
    {"mouth_cm": 1300, "length_cm": 8000},
    {"mouth_cm": 1450, "length_cm": 8000},
    {"mouth_cm": 1600, "length_cm": 6000},
    {"mouth_cm": 1750, "length_cm": 6000},
    {"mouth_cm": 1900, "length_cm": 6000}
  ],
  "robots": [
    {"name": "ada", "address": "127.0.0.1:7400"},
    {"name": "bo", "address": "127.0.0.1:7400"},
    {"name": "cy", "address": "127.0.0.1:7400"},
    {"name": "di", "address": "127.0.0.1:7400"}
  ]
}
