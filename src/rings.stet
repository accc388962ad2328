// Confirms that links between creditors run in a ring. Nothing is proved of the graph library's
// search that finds the rings, and an agreement mustn't be canceled on its word alone.

// A creditor, and the one that it stepped behind.
pub type Link = (Text, Text)

// Whether following the links from `start` reaches `goal`. That is, any group that has `start`, and
// that no link leads out of, has `goal` too.
pub spec fn leads_to(links: [Link], start: Text, goal: Text) -> Bool {
  every group: List<Text> {
    not group.has(start)
      or group.has(goal)
      or any link in links { group.has(link.0) and not group.has(link.1) }
  }
}

pub proof fn more_links_lead_there_too(few: [Link], more: [Link], start: Text, goal: Text) {
  require every link in few { more.has(link) }
  require leads_to(few, start, goal)
  claim leads_to(more, start, goal)
}

// Returns whether everyone in the links leads to everyone else.
pub fn is_one_ring(links: [Link]) -> Bool {
  claim if result {
    every link in links { leads_to(links, link.1, link.0) }
  }

  (first, _) = links.first() else return true
  backward: List<Link> = links.map(link => (link.1, link.0))
  ahead = reached(links, first)
  behind = reached(backward, first)
  links.all(link => ahead.has(link.0) and behind.has(link.1))
}

fn reached(links: [Link], start: Text) -> Set<Text> {
  claim every name in result { is_reached(links, start, name) }

  links_from = links.group_by(link => link.0)
  var found = Set<Text>.of([start]), waiting: List<Text> = [start]
  while waiting.pop() is some(junior) {
    invariant every name in found { is_reached(links, start, name) }
    invariant every name in waiting { found.has(name) }

    onward = links_from.get(junior) else continue
    for (_, senior) in onward {
      invariant every name in found { is_reached(links, start, name) }
      invariant every name in waiting { found.has(name) }

      if found.add(senior) { waiting.push(senior) }
    }
  }

  found
}

// The second half lets a search of the reversed links say who leads to `start`.
spec fn is_reached(links: [Link], start: Text, name: Text) -> Bool {
  leads_to(links, start, name) and leads_to(links.map(link => (link.1, link.0)), name, start)
}
