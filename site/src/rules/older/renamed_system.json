{
  "vocabulary": {
    "contexts": [
      [0, {"name": "Everywhere", "group": ""}],
      [1, {"name": "macOS", "parent": 0, "group": "os"}],
      [3, {"name": "vscode", "parent": 0, "group": "app"}],
      [4, {"name": "mac", "parent": 3, "group": "os"}]
    ],
    "lists": {},
    "commands": [
      [2, {"phrase": "save", "action": "x", "context": 1}],
      [5, {"phrase": "save", "action": "y", "context": 4}]
    ],
    "next_id": 6
  },
  "overrides": [],
  "spare_words": [],
  "sources": {
    "files": ["a.talon", "b.talon"],
    "commands": [
      [2, {"file": "a.talon", "line": 3, "written": {"phrase": "save", "action": "x", "context": 1}}],
      [5, {"file": "b.talon", "line": 4, "written": {"phrase": "save", "action": "y", "context": 4}}]
    ],
    "lists": [],
    "contexts": {"os: mac": 1, "app: vscode": 3, "app: vscode\nos: mac": 4},
    "stand_ins": []
  }
}
