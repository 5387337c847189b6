{
  "title": "Ave",
  "original_key": {"signature": 0, "mode": "major"},
  "parts": [{
    "id": 1,
    "name": "Tune",
    "range": {"low": {"letter": "c", "accidental": 0, "octave": 4}, "high": {"letter": "c", "accidental": 0, "octave": 5}}
  }],
  "singers": [{
    "id": 1,
    "name": "Ann",
    "part_id": 1,
    "range": {"low": {"letter": "c", "accidental": 0, "octave": 4}, "high": {"letter": "c", "accidental": 0, "octave": 5}},
    "is_here": true
  }, {
    "id": 2,
    "name": "Lev",
    "part_id": 1,
    "is_here": true,
    "lone_note": {"low": {"letter": "c", "accidental": 0, "octave": 3}}
  }],
  "coverage": "someone",
  "instruments": ["trumpet_b_flat"]
}
