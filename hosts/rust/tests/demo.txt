Ann buys and reads The Drowned Road.
In The Tide Trilogy she has: Low Water
Ann asks about Tide.
  Next: Slack Tide
  Gaps: Slack Tide, Flood, Gull Light
  Buy Slack Tide (2004) for: Slack Tide, Gull Light
  Buy Flood (1993) for: Flood

Bo buys the last copies of Flood and Ashfall.
Ann asks about Tide.
  Next: Slack Tide
  Gaps: Slack Tide, Flood, Gull Light
  Buy The Tide Trilogy for: Slack Tide, Flood
    Already owned: Low Water
  Buy Kindling (2010) for: Gull Light
    It also adds: Kindling
Ann asks about Ember.
  Next: Slack Tide
  Gaps: Gull Light, Kindling, Ashfall
  Gaps leading in: Slack Tide
  Buy Kindling (2010) for: Gull Light, Kindling
  Not in stock: Ashfall
