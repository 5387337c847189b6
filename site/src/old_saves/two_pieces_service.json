{
  "pieces": [{
    "id": 1,
    "title": "Ave",
    "original_key": {"signature": -1, "mode": "major"},
    "parts": [{
      "id": 1,
      "name": "Tune",
      "range": {"low": {"letter": "c", "accidental": 0, "octave": 4}, "high": {"letter": "c", "accidental": 0, "octave": 5}}
    }],
    "instruments": [],
    "seats": [[1, 1]]
  }, {
    "id": 2,
    "title": "Gloria",
    "original_key": {"signature": -1, "mode": "major"},
    "parts": [{
      "id": 1,
      "name": "Tune",
      "range": {"low": {"letter": "c", "accidental": 0, "octave": 4}, "high": {"letter": "c", "accidental": 0, "octave": 5}}
    }],
    "instruments": [],
    "seats": [[1, 1]]
  }],
  "singers": [{
    "id": 1,
    "name": "Lev",
    "range": {"low": {"letter": "c", "accidental": 0, "octave": 4}, "high": {"letter": "c", "accidental": 0, "octave": 5}},
    "is_here": true
  }],
  "coverage": "someone"
}
