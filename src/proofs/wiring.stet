// The terms and lemmas that connect the steps in wiring.stet to its claims.
part of wiring

spec fn are_panels_distinct(description: Description) -> Bool {
  every at, panel in description.panels { panel_named(description, panel.name) == at }
}

spec fn indexes_panels(positions: Map<Text, Size>, description: Description) -> Bool {
  (every name, at in positions { panel_named(description, name) == at })
    and every panel in description.panels { positions.has(panel.name) }
}

spec fn indexes_categories(positions: Map<Text, Size>, description: Description) -> Bool {
  (every name, at in positions { category_named(description, name) == at })
    and every statement in description.categories { positions.has(statement.category.name) }
}

spec fn are_loads_by_panel(loads: [List<Load>], description: Description) -> Bool {
  loads.size == description.panels.size
    and every panel, own in loads { are_loads_of(own, loads_in(description, panel), description) }
}

spec fn are_links_of(links: [Link], feeds: [FeedStatement], description: Description) -> Bool {
  links.size == feeds.size and every at, feed in feeds {
    links[at].line == feed.line and links[at].subpanel == panel_named(description, feed.subpanel)
  }
}

spec fn are_links_by_panel(links: [List<Link>], description: Description) -> Bool {
  links.size == description.panels.size
    and every panel, own in links { are_links_of(own, feeds_in(description, panel), description) }
}

spec fn is_known_feed(description: Description, feed: FeedStatement) -> Bool {
  feed.panel < description.panels.size and panel_named(description, feed.subpanel) >= 0
}

spec fn are_feeds_known(description: Description) -> Bool {
  every feed in description.feeds { is_known_feed(description, feed) }
}

proof fn link_of(feed: FeedStatement, links: [List<Link>], description: Description) {
  require are_links_by_panel(links, description),
    description.feeds.has(feed),
    feed.panel < links.size
  claim any link in links[feed.panel] { link.subpanel == panel_named(description, feed.subpanel) }
}

// Where a panel comes in an order that has each panel after those that it feeds.
spec fn rank(order: [u32], panel: Int) -> Int {
  order.find_where(node => node == panel) else order.size
}

spec fn is_feeding_order(order: [u32], description: Description) -> Bool {
  every feed in description.feeds {
    rank(order, panel_named(description, feed.subpanel)) < rank(order, feed.panel)
  }
}

proof fn rank_falls_downward(
  description: Description,
  order: [u32],
  inner: Int,
  outer: Int,
  levels: Int,
) {
  require is_feeding_order(order, description), levels >= 0
  claim if is_below(description, inner, outer, levels) {
    rank(order, inner) + levels <= rank(order, outer)
  }

  decreases levels

  if levels > 0 {
    prove every feed in description.feeds {
      if is_below(description, feed.panel, outer, levels - 1) {
        rank(order, feed.panel) + levels - 1 <= rank(order, outer)
      }
    } by {
      rank_falls_downward(description, order, feed.panel, outer, levels - 1)
    }
  }
}

proof fn ordered_feeds_have_no_cycle(description: Description, order: [u32]) {
  require is_feeding_order(order, description)
  claim every feed in description.feeds { not is_in_cycle(description, feed) }

  prove every feed in description.feeds { not is_in_cycle(description, feed) } by {
    subpanel = panel_named(description, feed.subpanel)
    prove every levels: Size { not is_below(description, feed.panel, subpanel, levels) } by {
      rank_falls_downward(description, order, feed.panel, subpanel, levels)
    }
  }
}

spec fn are_loads_placed(description: Description) -> Bool {
  every load in description.loads { load.panel < description.panels.size }
}

spec fn is_link_of(link: Link, panel: Int, description: Description) -> Bool {
  any feed in description.feeds {
    feed.panel == panel
      and feed.line == link.line
      and panel_named(description, feed.subpanel) == link.subpanel
  }
}

// The position that's `steps` after `start`, in a ring of `size`, for up to one whole turn.
spec fn around(start: Int, steps: Int, size: Int) -> Int {
  if start + steps < size { start + steps } else { start + steps - size }
}

// Each panel of the ring feeds the next, on the matching line.
spec fn is_ring(ring: [Int], lines: [Int], links: [List<Link>]) -> Bool {
  lines.size == ring.size and every at, panel in ring {
    0 <= panel < links.size and any link in links[panel] {
      link.line == lines[at] and link.subpanel == ring[around(at, 1, ring.size)]
    }
  }
}

proof fn a_ring_leads_down(
  ring: [Int],
  lines: [Int],
  start: Int,
  steps: Int,
  links: [List<Link>],
  description: Description,
) {
  require are_links_by_panel(links, description), is_ring(ring, lines, links)
  require 0 <= start < ring.size, 0 <= steps < ring.size
  claim is_below(description, ring[around(start, steps, ring.size)], ring[start], steps)
  decreases steps

  if steps > 0 {
    a_ring_leads_down(ring, lines, start, steps - 1, links, description)
  }
}

proof fn a_ring_is_a_cycle(
  ring: [Int],
  lines: [Int],
  at: Int,
  links: [List<Link>],
  description: Description,
) {
  require are_links_by_panel(links, description),
    is_ring(ring, lines, links),
    0 <= at < ring.size,
    ring.size <= 1 << 56
  claim any feed in description.feeds { feed.line == lines[at] and is_in_cycle(description, feed) }

  next = around(at, 1, ring.size)
  a_ring_leads_down(ring, lines, next, ring.size - 1, links, description)
}
