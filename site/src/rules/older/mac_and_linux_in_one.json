{
  "vocabulary": {
    "contexts": [
      [0, {"name": "Everywhere", "group": ""}],
      [1, {"name": "linux", "parent": 0, "group": "os"}]
    ],
    "lists": {},
    "next_id": 4,
    "commands": [
      [2, {"phrase": "save", "action": "x", "context": 1}],
      [3, {"phrase": "save", "action": "y", "context": 1}]
    ]
  },
  "overrides": [],
  "spare_words": [],
  "sources": {
    "files": ["a.talon", "b.talon"],
    "lists": [],
    "stand_ins": [],
    "contexts": {"os: mac": 1, "os: linux": 1},
    "commands": [
      [2, {"file": "a.talon", "line": 3, "written": {"phrase": "save", "action": "x", "context": 1}}],
      [3, {"file": "b.talon", "line": 3, "written": {"phrase": "save", "action": "y", "context": 1}}]
    ]
  }
}
