// Puts the finds and the notes together.
import ./finds { Find }
import ./groups { Link, gather, links_between }
import ./note { Statement }
import ./resemblance { Resemblance, resemblances }
import ./retractions { Entry, standing, strays }
import ./vessel { Vessel, has_two_clays, is_over_one_rim }

pub type Assembly {
  pub readonly finds: List<Find>,
  pub readonly links: List<Link>,
  pub readonly vessels: List<Vessel>,
  pub readonly resemblances: List<Resemblance>,
  pub readonly stray_retractions: List<Entry>,
}
  // **Always flagged.** A vessel is flagged if it can't be one pot, and only then.
  claim every vessel in @vessels {
    vessel.is_flagged()
      == (is_over_one_rim(vessel.members, @finds)
        or has_two_clays(vessel.members, @finds)
        or any link in @links {
          link.relation == :excludes
            and vessel.members.has(link.left)
            and vessel.members.has(link.right)
        })
  }

  // **With its notes.** A vessel has every standing join of its fragments, and no other.
  claim every vessel in @vessels {
    every link in @links {
      vessel.joins.has(link) == (link.relation == :joins and vessel.members.has(link.left))
    }
  }
  claim every vessel in @vessels {
    every join in vessel.joins { @links.has(join) }
  }

pub fn Assembly.of(finds: [Find], entries: [Entry]) -> Assembly {
  // The vessels are the groups that these finds and the standing statements make.
  claim if succeeds {
    result.finds == finds and result.links == links_between(finds, standing(entries))
  }

  claim if succeeds {
    result.vessels.map(vessel => vessel.members)
      == gather(finds.size, result.links).map(group => group.members)
  }

  links = links_between(finds, standing(entries))
  vessels = gather(finds.size, links).map(group => Vessel.of(group, finds))
  prove every vessel in vessels {
    if vessel.exclusions.size > 0 {
      links.has(vessel.exclusions[0])
        and vessel.exclusions[0].relation == :excludes
        and vessel.members.has(vessel.exclusions[0].left)
        and vessel.members.has(vessel.exclusions[0].right)
    }
  }

  Assembly {
    finds,
    links,
    vessels,
    resemblances: resemblances(vessels, links),
    stray_retractions: strays(entries),
  }
}

pub fn Assembly.statement(self, link: Link) -> Statement {
  Statement {
    left: @finds[link.left].fragment,
    relation: link.relation,
    right: @finds[link.right].fragment,
  }
}

pub fn Assembly.has_contradictions(self) -> Bool {
  @vessels.any(vessel => vessel.is_flagged())
    or @resemblances.any(each => each.is_contradicted())
    or not @stray_retractions.is_empty()
}
