// Puts the finds and the notes together.
import ./finds { Find }
import ./groups { Link, gather, links_between }
import ./retractions { Entry, standing }
import ./vessel { Vessel }

pub type Assembly {
  pub readonly finds: List<Find>,
  pub readonly links: List<Link>,
  pub readonly vessels: List<Vessel>,
}

pub fn Assembly.of(finds: [Find], entries: [Entry]) -> Assembly {
  links = links_between(finds, standing(entries))
  vessels = gather(finds.size, links).map(group => Vessel.of(group, finds))
  Assembly { finds, links, vessels }
}
