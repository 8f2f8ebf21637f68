import ./printed { read_plans }
import ./search
import ./sites { real_site }

test "the picture shows the printed rectangles and pipes to scale, above the same words" {
  site = real_site(each(0..4))
  [printed] = read_plans(site, 1) else panic("there's plenty of room")
  report = Report.of_plans(search.best_plans(site.survey(), 1))
  picture = draw(report)

  // The first drain fixes where the room is on the page.
  drain = picture.lines().first_where(line => line.contains("r='7'")) else panic("no drain")
  [x, y] = drain.split('\'').filter_map(word => word.to_int()).first_items(2) else panic("no place")
  (left, top) = (x - 2 * site.drains[0].at.x, y + 2 * site.drains[0].at.y)

  for stand in printed.stands {
    var boxes: List<(Rect, Text)> = [(stand.body, "#56687a"), (stand.front, "#3a9d5d")]
    if stand.transfer is some(space) { boxes.push((space, "#e8890c")) }
    for (box, color) in boxes {
      place = "x='{left + 2 * box.left}' y='{top - 2 * box.top}'"
      size = "width='{2 * (box.right - box.left)}' height='{2 * (box.top - box.bottom)}'"
      expect picture.contains("<rect {place} {size} fill='{color}'")
    }

    expect picture.contains(
      "<polyline points='{left + 2 * stand.outlet.x},{top - 2 * stand.outlet.y} "
    )
  }

  for line in report.sheets[0].lines {
    expect picture.replace("&#39;", "'").contains(">{line.trim()}</text>")
  }
}
