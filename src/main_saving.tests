// Runs the command to see which files it will save the animation over. test/saving.sh tries the
// pipes and devices that the simulated machine doesn't have.
import file_details
import random
import system
import server/scenarios { CommandResult, main_host, read_file, read_file_bytes, run_command }
import ./chance { pick }
import ./runs { lit_at_noon, refused, with_files }
import ./samples { at_noon, low_mirror, mirror, yard_json }

const picture_names: [Str; 4] = ["day.svg", "DAY.SVG", "b.json.sVg", ".svg"]
const other_names: [Str; 6] = ["b.json", "svg", "daysvg", "day.svgz", "day.svg.bak", "day.svg/b"]
const beginnings: [Str; 7] = ["", "<svg", "<sv", "<SVG", " <svg", "<?xml?><svg", "\{"]

type Links = Int where 0 <= it <= 2

fn noon_yard(more_buildings: [Text] = []) -> Text {
  at_noon([low_mirror("yard", swivel: 30, width: 1.2)], more_buildings)
}

test "the animation is saved, but never over the scene" with scenarios {
  source = noon_yard()
  with_files([("yard", source.bytes)], () => {
    expect run_command("yard out --seconds 12").exit_code == 0
    expect read_file("out") is some(svg) and svg.starts_with("<svg") and svg.contains("dur='12s'")
    expect run_command("yard ./yard") == refused(2, "the animation would overwrite the scene")
    expect read_file("yard") == source
    expect run_command("yard missing/out").exit_code == 3
  })
}

test "a scene isn't replaced even if it's named like a picture" with scenarios {
  source = noon_yard()
  with_files([("plan.svg", source.bytes)], () => {
    expect run_command("plan.svg ./plan.svg")
      == refused(2, "the animation would overwrite the scene")
    expect read_file("plan.svg") == source
  })
}

test "naming two scenes leaves the second as it was" with scenarios {
  stdout = lit_at_noon("56.0%", chain: "yard") + """
    Mirror  Minutes   Limit  Turned
    yard         60  ±30.0°  0.0°

    """

  first = noon_yard()
  second = noon_yard([`{"name": "blind", "outline": [[-0.01, 2.2], [-0.01, 2.4], [-0.01, 2.5]]}`])
  files = [("a.json", first.bytes), ("b.json", second.bytes), ("day.svg", "last week's".bytes)]
  with_files(files, () => {
    expect run_command("a.json b.json")
      == refused(2, "the animation would overwrite b.json, which isn't a picture")
    expect read_file("b.json") == second
    expect run_command("b.json day.svg") == CommandResult { stdout }
    expect read_file("day.svg") is some(svg) and svg.starts_with("<svg")
  })
}

test "a file is replaced just when it's empty or a picture, whatever links lead to it" (
  seed: u64,
  is_named_svg: Bool,
  rest: List<u8>?,
  links: Links,
) with scenarios {
  var rng = random.new(seed)
  name = pick(edit rng, if is_named_svg { picture_names[..] } else { other_names[..] })
  contents = concat([pick(edit rng, beginnings), rest else []])
  source = noon_yard()
  with_files([("scene", source.bytes), (name, contents)], () => {
    main_host().run_function(() => {
      file_details.make_symlink(system.any_path(name), "link.svg")
      file_details.make_symlink("link.svg", "link")
    })

    given = [name, "link.svg", "link"][links]
    outcome = run_command("scene {given}")
    if is_named_svg or contents.is_empty() or contents.starts_with("<svg") {
      expect outcome.exit_code == 0
      expect read_file(name) is some(svg) and svg.ends_with("</svg>\n")
    } else {
      expect read_file_bytes(name) == contents
      expect outcome.exit_code == 2 and outcome.stdout == "" and outcome.stderr.contains(given)
    }
  })
}

test "a file that isn't a picture is refused before the scene is looked at" with scenarios {
  (bad, other) = (yard_json([mirror("a", 3.0, 6.0)]), noon_yard())
  with_files([("bad", bad.bytes), ("yard", other.bytes)], () => {
    expect run_command("bad yard")
      == refused(2, "the animation would overwrite yard, which isn't a picture")
  })
}
