// Compiled shows for other modules' tests.
import ./air { Baud, Copies, Link }
import ./compiler { Production }
import ./hall { Hall }
import ./show
import ./survey { Survey }

pub fn produce(
  take venue: Hall,
  source: [u8],
  copies: Copies = 1,
  baud: Baud = 38_400,
) -> Production {
  found = Survey(venue)
  cues = show.read_cues(source, venue.area(), found.grid)
  broadcast = compiler.compile(venue, found, cues, Link { baud, copies })
  Production { venue, found, cues, broadcast }
}
