{
  "variants": {
    "short": {},
    "plain": {},
    "long": {},
    "long-green": {"base": "long", "hides": ["legal.txt"]},
    "cats": {},
    "dogs": {},
    "start": {}
  },
  "experiments": {
    "headline": {"status": "finished", "groups": ["short", "plain", "long"], "winner": "short"},
    "spring": {"status": "finished", "groups": ["default", "cats"], "winner": "cats"},
    "summer": {"status": "finished", "groups": ["default", "dogs"], "winner": "dogs"},
    "button": {"status": "finished", "groups": ["default", "start"], "winner": "start"},
    "color": {"status": "running", "groups": ["long", "long-green"]}
  }
}
