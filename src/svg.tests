import ./door { Swing }
import ./model
import ./printed { read_plans }
import ./search
import ./sites { Site, cluttered_site, real_site, roll_in_site }

// Where (0, 0) is on the page. The first drain fixes that.
fn origin_in(picture: Str, site: Site) -> (Int, Int) {
  drain = picture.lines().first_where(line => line.contains("r='7'")) else panic("no drain")
  [x, y] = drain.split('\'').filter_map(word => word.to_int()).first_items(2) else panic("no place")
  (x - 2 * site.drains[0].at.x, y + 2 * site.drains[0].at.y)
}

fn shows(picture: Str, site: Site, box: Rect, color: Str) -> Bool {
  (left, top) = origin_in(picture, site)
  place = "x='{left + 2 * box.left}' y='{top - 2 * box.top}'"
  size = "width='{2 * (box.right - box.left)}' height='{2 * (box.top - box.bottom)}'"
  picture.contains("<rect {place} {size} fill='{color}'")
}

test "the picture shows the printed rectangles and pipes to scale, above the same words" {
  site = real_site(each(0..4))
  [printed] = read_plans(site, 1) else panic("there's plenty of room")
  report = Report.of_plans(search.best_plans(site.survey(), 1))
  picture = draw(report)
  (left, top) = origin_in(picture, site)

  for stand in printed.stands {
    var boxes: List<(Rect, Text)> = [(stand.body, "#56687a"), (stand.front, "#3a9d5d")]
    if stand.transfer is some(space) { boxes.push((space, "#e8890c")) }
    for (box, color) in boxes { expect shows(picture, site, box, color) }

    expect picture.contains(
      "<polyline points='{left + 2 * stand.outlet.x},{top - 2 * stand.outlet.y} "
    )
  }

  for line in report.sheets[0].lines {
    expect picture.replace("&#39;", "'").contains(">{line.trim()}</text>")
  }
}

test "the picture shows an inward door at its thickness, if that was given" {
  set_time_limit(120s)
  swing = each(Swing.in_left, Swing.in_right)
  var site = Site { ..real_site(each(0..4)), swings: [swing] }
  expect not draw(Report.of_plans(search.best_plans(site.survey(), 1))).contains("#8a5a2b")

  site.thickness = 10
  picture = draw(Report.of_plans(search.best_plans(site.survey(), 1)))
  strip = model.open_door(site, swing) else panic("it opens inward")
  expect shows(picture, site, strip, "#8a5a2b")
}

test "the picture shows screens like obstacles, and says what kind of shower it is" {
  set_time_limit(120s)
  var site = roll_in_site(each(0..2))
  (site.needs.screens.left, site.needs.screens.right) = (4, 1)
  (entry, label) = each((Entry.level, "level shower"), (Entry.roll_in, "roll-in shower"))
  site.needs.entry = entry
  [printed] = read_plans(site, 1) else panic("there's plenty of room")
  picture = draw(Report.of_plans(search.best_plans(site.survey(), 1)))

  [(_, left), (_, right)] = printed.stands[Int(Kind.shower)].screens else panic("it has two")
  expect [left, right, site.obstacles[0]].all(box => shows(picture, site, box, "#333333"))
  expect picture.contains(">{label}</text>") and not picture.contains(">shower</text>")
}

test "each plan in the picture shows just the obstacles that it leaves, and lists the others" {
  set_time_limit(120s)
  site = cluttered_site(each(0..3))
  sheets = draw(Report.of_plans(search.best_plans(site.survey(), 2))).split_text(">Plan ").list()
  for i, printed in read_plans(site, 2) {
    sheet = sheets[i + 1]
    expect sheet.count(">Take out ") == printed.taken_out.size
    for box in site.obstacles {
      goes = printed.taken_out.has(box)
      corners = "({box.left}, {box.bottom}) to ({box.right}, {box.top})"
      expect sheet.contains(">Take out the obstacle from {corners}.</text>") == goes
      expect shows(sheet, site, box, "#333333") == not goes
    }
  }
}
