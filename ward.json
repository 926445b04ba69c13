{
  "revision": 0,
  "rules": { "min_rest_hours": 11, "max_nights_in_a_row": 2, "rest_after_nights_hours": 46 },
  "nurses": {
    "ann": ["charge", "iv"],
    "bob": ["iv"],
    "cat": ["charge", "iv"],
    "dev": ["charge"],
    "eve": ["charge", "iv"],
    "fay": ["charge", "iv"],
    "gus": []
  },
  "shifts": [
    { "name": "mon-early", "start": "2035-01-01T07:00:00Z", "end": "2035-01-01T15:00:00Z",
      "night": false, "roles": ["charge", "iv"], "staff": ["ann", "dev"] },
    { "name": "tue-late", "start": "2035-01-02T14:00:00Z", "end": "2035-01-02T22:00:00Z",
      "night": false, "roles": ["charge", "iv"], "staff": ["bob", "dev", "gus"] },
    { "name": "wed-early", "start": "2035-01-03T07:00:00Z", "end": "2035-01-03T15:00:00Z",
      "night": false, "roles": ["charge", "iv"], "staff": ["cat", "fay"] },
    { "name": "thu-early", "start": "2035-01-04T07:00:00Z", "end": "2035-01-04T15:00:00Z",
      "night": false, "roles": ["charge", "iv"], "staff": ["bob", "cat", "eve"] },
    { "name": "fri-night", "start": "2035-01-05T21:00:00Z", "end": "2035-01-06T07:30:00Z",
      "night": true, "roles": ["charge"], "staff": ["eve"] },
    { "name": "sat-night", "start": "2035-01-06T21:00:00Z", "end": "2035-01-07T07:30:00Z",
      "night": true, "roles": ["charge"], "staff": ["eve"] },
    { "name": "sun-night", "start": "2035-01-07T21:00:00Z", "end": "2035-01-08T07:30:00Z",
      "night": true, "roles": ["charge"], "staff": ["fay"] }
  ]
}
