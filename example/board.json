{
  "athletes": [
    {"name": "Alecia Grant", "straight": 12.31, "bend": 12.78, "start": 13.95, "hand": "left"},
    {"name": "Brianna Campbell", "straight": 12.48, "bend": 12.66, "start": 13.52, "hand": "right"},
    {"name": "Chantelle Reid", "straight": 12.55, "bend": 13.02, "start": 13.98, "hand": "left", "event_limit": 3, "other_events": 2},
    {"name": "Deandra Williams", "straight": 12.62, "bend": 13.1, "start": 14.12, "hand": "left"},
    {"name": "Jodi-Ann Clarke", "straight": 12.74, "bend": 12.85, "start": 13.41, "hand": "right"},
    {"name": "Kemesha Brown", "straight": 12.9, "bend": 13.04, "start": 13.88},
    {"name": "Latoya Henry", "straight": 13.05, "bend": 13.33, "hand": "right"},
    {"name": "Monique Palmer", "straight": 13.12, "bend": 13.4, "start": 14.2, "hand": "left"},
    {"name": "Shanice Gordon", "straight": 13.3, "hand": "right"},
    {"name": "Tiana McKenzie", "straight": 13.46, "bend": 13.61, "start": 14.25, "other_events": 1}
  ],
  "exchanges": [
    {"giver": "Jodi-Ann Clarke", "receiver": "Alecia Grant", "zone_time": 3.89},
    {"giver": "Alecia Grant", "receiver": "Brianna Campbell", "zone_time": 3.98},
    {"giver": "Brianna Campbell", "receiver": "Deandra Williams", "zone_time": 4.31},
    {"giver": "Deandra Williams", "receiver": "Chantelle Reid", "zone_time": 4.22},
    {"giver": "Kemesha Brown", "receiver": "Monique Palmer", "zone_time": 4.04}
  ],
  "races": [
    {
      "name": "Class 2 Girls",
      "teams": [
        ["Brianna Campbell", "Alecia Grant", "Deandra Williams", "Chantelle Reid"],
        [null, null, null, null]
      ]
    },
    {"name": "Open Girls", "teams": [[null, null, null, null]]}
  ]
}
