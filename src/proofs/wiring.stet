// The terms and lemmas that connect the steps in wiring.stet to its claims.
part of wiring

spec fn are_panels_distinct(description: Description) -> Bool {
  every at, panel in description.panels { panel_named(description, panel.name) == at }
}

spec fn indexes_panels(positions: Map<Text, Size>, description: Description) -> Bool {
  (every name, at in positions { panel_named(description, name) == at })
    and every panel in description.panels { positions.has(panel.name) }
}

spec fn indexes_categories(positions: Map<Text, Size>, description: Description) -> Bool {
  (every name, at in positions { category_named(description, name) == at })
    and every statement in description.categories { positions.has(statement.category.name) }
}

spec fn are_loads_by_panel(loads: [List<Load>], description: Description) -> Bool {
  loads.size == description.panels.size
    and every panel, own in loads { are_loads_of(own, loads_in(description, panel), description) }
}

spec fn are_links_of(links: [Link], feeds: [FeedStatement], description: Description) -> Bool {
  links.size == feeds.size and every at, feed in feeds {
    links[at].line == feed.line and links[at].subpanel == panel_named(description, feed.subpanel)
  }
}

spec fn are_links_by_panel(links: [List<Link>], description: Description) -> Bool {
  links.size == description.panels.size
    and every panel, own in links { are_links_of(own, feeds_in(description, panel), description) }
}
