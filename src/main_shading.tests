// Runs the command on scenes where a mirror or a building is in the light's way.
import server/scenarios { CommandResult }
import ./runs { lit_at_noon, refused, run }
import ./samples { at_noon, box, courtyard, low_mirror, mirror, yard_json }

fn yard_mirror() -> Text { low_mirror("yard", swivel: 30, width: 1.2) }

test "a mirror that can't swing into a beam takes none of it" with scenarios {
  beside_sunbeam = mirror("spare", -4.5, 6.0, faces: 0, swivel: 5, width: 2.0)
  above_level_beam = mirror("spare", -2.0, 2.5, faces: 90, swivel: 5, width: 2.0)
  stdout = lit_at_noon("63.4%", chain: "low") + """
    Mirror  Minutes   Limit  Turned
    low          60  ±20.0°  0.0°
    spare         0   ±5.0°  never used

    """

  source = at_noon([low_mirror(), each(beside_sunbeam, above_level_beam)])
  expect run(source).result == CommandResult { stdout }
}

test "a mirror that can swing halfway into a beam takes half of it" with scenarios {
  stdout = lit_at_noon("32.0%", chain: "low") + """
    Mirror  Minutes   Limit  Turned
    low          60  ±20.0°  0.0°
    spare         0  ±20.0°  never used

    """

  low = mirror("low", -40.0, 20.0, faces: 45, swivel: 20, width: 10.0)
  spare = mirror("spare", -45.02, 60.0, faces: 190, swivel: 20, width: 20.0)
  expect run(at_noon([low, spare], scale: 10.0)).result == CommandResult { stdout }
}

test "a mirror's back shades most when it's square to a beam, between its limits" with scenarios {
  stdout = """
    Sunlight into the basement

    From   To     Minutes  Room  Light  Chain           Handover
    00:00  12:00      720  dark         night
    12:00  13:00       60  dark         no chain works
    13:00  24:00      660  dark         night

    0 lit + 1440 dark = 1440 minutes

    Mirror  Minutes   Limit  Turned
    low           0  ±20.0°  never used
    spare         0  ±45.0°  never used

    """

  spare = mirror("spare", -4.63, 6.0, faces: 250, swivel: 45, width: 2.0)
  expect run(at_noon([low_mirror(), spare])).result == CommandResult { stdout }
}

test "direct sun gets past a fixed mirror that's edge on to it" with scenarios {
  stdout = """
    Sunlight into the basement

    From   To     Minutes  Room  Light  Chain       Handover
    00:00  15:00      900  dark         night
    15:00  15:30       30  lit   70.4%  direct sun
    15:30  24:00      510  dark         night

    30 lit + 1410 dark = 1440 minutes

    Mirror  Minutes  Limit  Turned
    fin           0  ±0.0°  never used

    """

  fin = mirror("fin", -3.0, 5.7, faces: 45, swivel: 0, width: 2.0)
  source = yard_json([fin], sun: [("15:00", 135), ("15:30", 135)])
  expect run(source).result == CommandResult { stdout }
}

test "a fixed mirror's shadow changes as the sun moves" with scenarios {
  stdout = """
    Sunlight into the basement

    From   To     Minutes  Room  Light           Chain  Handover
    00:00  11:00      660  dark                  night
    11:00  11:10       10  lit   49.4% to 68.9%  low
    11:10  24:00      770  dark                  night

    10 lit + 1430 dark = 1440 minutes

    Mirror  Minutes   Limit  Turned
    low          10  ±20.0°  -5.0° to 8.5°
    spare         0   ±0.0°  never used

    """

  low = mirror("low", -40.0, 20.0, faces: 45, swivel: 20, width: 10.0)
  spare = mirror("spare", -40.5, 60.0, faces: 180, swivel: 0, width: 20.0)
  source = yard_json([low, spare], sun: [("11:00", 80), ("11:10", 110)], scale: 10.0)
  expect run(source).result == CommandResult { stdout }
}

test "even a fixed mirror needs a clear circle" with scenarios {
  fin = mirror("fin", -0.3, 6.0, faces: 180, swivel: 0)
  expect run(at_noon([fin])).result
    == refused(1, "scene: mirror fin must be half its width from every wall")
}

test "a shutter or a flap that lies on the glass with no thickness is refused" with scenarios {
  (name, outline) = each(
    ("shutter", "[[0, 1.5], [0, 2], [0, 2.5]]"),
    ("awning", "[[0, 2.2], [0, 2.6], [-0.5, 2.6], [0, 3], [0, 2.6]]"),
  )

  source = at_noon([yard_mirror()], ["\{\"name\": \"{name}\", \"outline\": {outline}}"])
  message = "scene: {name} lies on the window with no thickness: draw it clear of the glass"
  expect run(source, each("", "--budget 1")).result == refused(1, message)
}

test "a bar that touches the middle of the glass is refused" with scenarios {
  transom = box(-0.06, 1.97, 0.0, 2.03, name: "transom")
  expect run(at_noon([yard_mirror()], [transom])).result
    == refused(1, "scene: the window opens into transom: draw the room out to its face")
}

test "a bar that's 2 mm out from the glass just shades it" with scenarios {
  stdout = lit_at_noon("70.6%", chain: "yard") + """
    Mirror  Minutes   Limit  Turned
    yard         60  ±30.0°  0.0°

    """

  transom = box(-0.062, 1.97, -0.002, 2.03)
  expect run(at_noon([yard_mirror()], [transom])).result == CommandResult { stdout }
}

test "a hill that's too far away to be shown still hides the sunrise" with scenarios {
  hill = `"buildings": [{"name": "hill", "outline": [[4000, 0], [5000, 500], [5000, 0]]},`
  source = courtyard.replace(`"buildings": [`, hill)
  stdout = run(source).result.stdout
  expect stdout.contains("\n06:01  06:27       26  dark                  no chain works\n")
  expect stdout.contains("\n632 lit + 808 dark = 1440 minutes\n")
}
