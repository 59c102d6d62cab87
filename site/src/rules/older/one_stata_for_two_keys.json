{
  "vocabulary": {
    "contexts": [
      [0, {"name": "Everywhere", "group": ""}],
      [1, {"name": "stata", "parent": 0, "group": "app"}],
      [4, {"name": "vscode", "parent": 0, "group": "app"}]
    ],
    "lists": {},
    "commands": [
      [2, {"phrase": "do edit", "action": "x", "context": 1}],
      [3, {"phrase": "run it", "action": "y", "context": 1}],
      [5, {"phrase": "run it", "action": "z", "context": 4}]
    ],
    "next_id": 6
  },
  "overrides": [],
  "spare_words": [],
  "sources": {
    "files": ["a.talon", "b.talon", "c.talon"],
    "commands": [
      [2, {
        "file": "a.talon",
        "line": 3,
        "written": {"phrase": "do edit", "action": "x", "context": 1}
      }],
      [3, {
        "file": "b.talon",
        "line": 3,
        "written": {"phrase": "run it", "action": "y", "context": 1}
      }],
      [5, {
        "file": "c.talon",
        "line": 3,
        "written": {"phrase": "run it", "action": "z", "context": 4}
      }]
    ],
    "lists": [],
    "contexts": {"app: stata": 1, "code.language: stata": 1, "app: vscode": 4},
    "stand_ins": []
  }
}
