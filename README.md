# Lakes in Giant Footprints

A board game for two to four players, served over TCP. Giants stamp hollows into soft ground, and rain decides whose footprints become the best swimming lakes.
