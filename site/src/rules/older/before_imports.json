{
  "vocabulary": {
    "contexts": [[0, {"name": "Everywhere", "group": ""}]],
    "lists": {},
    "commands": [[1, {"phrase": "go [up]", "action": "x", "context": 0}]],
    "next_id": 2
  },
  "overrides": [],
  "spare_words": []
}
