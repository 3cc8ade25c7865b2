// Who may make grains, pull a clod or push the bike. These claims cover the whole page only if
// they're in its main module, so this file is a part of that.
part of app

import ./bike { Bike }
import ./clogging
import ./fender
import ./foot { Foot }
import ./grains { Grains }
import ./session { Session }
import ./world { World }

// Grains are only made when a world begins.
claim never uses Grains.new except [World.new]

// A clod is only ever pulled by these, and each of them claims what force it uses.
claim never uses Grains.let_go except [
  clogging.press,
  clogging.shed,
  fender.drip,
  fender.knock_clean,
]

claim never uses clogging.press except [World.move_mud]
claim never uses clogging.shed except [World.move_mud]

// The fender is only knocked between runs.
claim never uses fender.knock_clean except [World.end_run]

// Only her foot pushes off, and only in a dab that the run has counted.
claim never uses Bike.push_off except [Foot.step]
claim never uses Foot.dab except [World.dab]
claim never uses World.dab except [Session.dab]
