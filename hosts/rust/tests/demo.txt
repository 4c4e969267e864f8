Ann buys and reads The Drowned Road.
In The Tide Trilogy she has: Low Water
Ann asks about Tide.
  Next: Slack Tide
  Gaps: Slack Tide, Flood, Gull Light
  Buy Slack Tide (2004) for: Slack Tide, Gull Light
  Buy Flood (1993) for: Flood
Ann has picked Kindling (2010), and asks what else Tide needs.
  Buy Kindling (2010) for: Gull Light
    It also adds: Kindling
  Buy The Tide Trilogy for: Slack Tide, Flood
    Already owned: Low Water
Ann has picked Low Water (1988), and asks what else Tide needs.
  That book fills no gap or isn't in stock, so this plan is without it.
  Buy Slack Tide (2004) for: Slack Tide, Gull Light
  Buy Flood (1993) for: Flood
Ann wants to read on in Tide, with $10.00.
  Buy Slack Tide (2004) at $9.50 for: Slack Tide, Gull Light
  Total: $9.50, the best there is
  Within reach: Slack Tide, Gull Light
  Stops at Flood, from $9.00
Ann wants to read on in Tide, with $15.00.
  Buy The Tide Trilogy at $15.00 for: Slack Tide, Flood
    Already owned: Low Water
  Total: $15.00, the best there is
  Within reach: Slack Tide, Flood
  Stops at Gull Light, from $7.00

Bo buys the last copies of Flood and Ashfall.
Ann asks about Tide.
  Next: Slack Tide
  Gaps: Slack Tide, Flood, Gull Light
  Buy The Tide Trilogy for: Slack Tide, Flood
    Already owned: Low Water
  Buy Kindling (2010) for: Gull Light
    It also adds: Kindling
Ann asks about Ember.
  Next: Slack Tide
  Gaps: Gull Light, Kindling, Ashfall
  Gaps leading in: Slack Tide
  Buy Slack Tide (2004) for: Slack Tide, Gull Light
  Buy Kindling (2010) for: Kindling
    Also in a book above: Gull Light
  Not in stock: Ashfall
Ann wants to read on in Ember, with no limit.
  Buy Slack Tide (2004) at $9.50 for: Slack Tide, Gull Light
  Buy Kindling (2010) at $7.00 for: Kindling
    Also in a book above: Gull Light
  Total: $16.50, the best there is
  Within reach: Slack Tide, Gull Light, Kindling
  Stops at Ashfall, which has to be ordered in
