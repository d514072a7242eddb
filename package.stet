stet 56 sha384:658c0ceddce032c2ec93ad0d6c2df790ca35b82e3f3ce2910de0543e517042ed50e513aa28f6096ac7d51be6bb79e9c1

// The sites that the page may load from or send to. It checks each address against this as it runs (stet doc NEEDS, Pages).
limits site
  may connect to self
  // These two shoot films, so they're kept to the page's state, away from whatever draws.
  only site/src/ui/game may use site/src/cinema.Cinema.new, site/src/cinema.Cinema.go_on
  // The rider, the pianist and the logbook know only the pace, so they can't hint at an answer.
  only site/src/app, site/src/ui/credits, site/src/ui/desk, site/src/ui/keys, site/src/ui/screens may use site/src/ui/game.stet except site/src/ui/game.current_pace

ui site/
