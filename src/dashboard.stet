// The clock, captions and chart around the cross-section. Sizes are in pixels, and each part is
// drawn from its own top left corner.
import markup
import ./chains { Chain }
import ./day { Day }
import ./film { Film }
import ./labels { Label }
import ./scene { Scene }
import ./spells
import ./sun { Time }
import ./timetable
import ./angles

pub const panel_width = 400.0
const faint = "#8e96ad"

// A chain that had the job, and for how long.
pub data Share { chain: Chain, minutes: Int, color: Text }

const palette: [Str; 8] = [
  "#ffd45e", "#ff9457", "#6fd6b5", "#7db7ff", "#e591e0", "#b9dd6a", "#ff7d8e", "#b3a1ff",
]

// Longest first. Chains beyond the palette are all gray.
pub fn shares(planned: Day) -> List<Share> {
  var minutes = Map<Chain, Int>()
  for slot in planned {
    if slot.duty is some(duty) { minutes.increment(duty.chain) }
  }

  ranked = minutes.entry_list().sorted_by(entry => -entry.value)
  List.filled_by(ranked.size, rank => Share {
    chain: ranked[rank].key,
    minutes: ranked[rank].value,
    color: palette.get(rank) else faint,
  })
}

fn color_of(ranked: [Share], chain: Chain) -> Text {
  ranked.first_where(share => share.chain == chain)?.color else panic("every chain is ranked")
}

// SVG can't animate text, so each pair of digits is a column that slides behind a slot.
pub fn clock(film: Film) -> Html {
  hours = digit_column(film, 0, 24, minute => minute / 60)
  minutes = digit_column(film, 78, 60, minute => minute % 60)
  """
    <clipPath id='slot'><rect width='160' height='56'/></clipPath>
    <g clip-path='url(#slot)' font-size='52' font-family='monospace'>{hours}<text x='55' y='42'>:</text>{minutes}</g>
    """
}

fn digit_column(film: Film, x: Int, count: Size, number_at: fn(Size) -> Int) -> Html {
  slide = film.track(:shift, minute => "{x} {number_at(minute) * -70}")
  digits: List<Html> = List.filled_by(count, n => "<text y='{46 + n * 70}'>{n.zero_pad(2)}</text>")
  "<g transform='translate({slide.still})'>{slide.motion}{digits}</g>"
}

pub fn sun_dial(planned: Day, film: Film) -> Html {
  turn = film.track(
    :rotation,
    minute => "{angles.in_degrees(-(planned[minute].sun else 0)).round_to(1)}",
  )

  shown = film.track(:opacity, minute => if planned[minute].sun is none { "0" } else { "1" })
  """
    <g transform='translate({panel_width - 66.0} 62)'>
      <path d='M-50 0A50 50 0 0 1 50 0' fill='none' stroke='{faint}' stroke-dasharray='2 4'/>
      <path d='M-64 0H64' stroke='{faint}'/>
      <g transform='rotate({turn.still})' opacity='{shown.still}' fill='#ffdf6b'>{turn.motion}{shown.motion}
        <path d='M0 0H50' stroke='#ffdf6b'/><circle cx='50' r='13' opacity='.25'/><circle cx='50' r='8'/>
      </g>
    </g>
    """
}

// Says whether the room is lit just now, and by which chain.
pub fn captions(scene: Scene, planned: Day, film: Film, ranked: [Share]) -> List<Html> {
  spells.of_day(planned).map(spell => {
    (prefix, color) = match spell.state {
      :lit(chain) => ("Lit: ", color_of(ranked, chain))
      :night | :shade => ("Dark: ", Text(faint))
    }

    label = Label.of_state(scene, spell.state, prefix)
    size = label.font_size(panel_width, 20.0)
    film.during(
      spell.start,
      spell.end,
      "<text y='20' font-size='{size}' fill='{color}'>{label.text}</text>",
    )
  })
}

// The day's totals, and the key to the chart's colors.
pub fn legend(scene: Scene, planned: Day, ranked: [Share]) -> Html {
  var rows = ranked.first_items(palette.size)
    .map(share => (Label.of_state(scene, :lit(share.chain)), share.minutes, copy share.color))

  if ranked.size > palette.size {
    others = ranked[palette.size..]
    rows.push(
      (
        Label.plain(others.size.with_noun("other chain", "other chains")),
        others.sum(share => share.minutes),
        faint,
      )
    )
  }

  var lines = List<Html>()
  for at, (label, minutes, color) in rows {
    y = 46 + at * 23
    lines.push("""
      <rect y='{y - 11}' width='12' height='12' rx='3' fill='{color}'/>
      <text x='22' y='{y}' font-size='{label.font_size(panel_width - 90.0, 14.0)}'>{label.text}</text>
      <text x='{panel_width}' y='{y}' font-size='14' text-anchor='end' fill='{faint}'>{minutes} min</text>
      """)
  }

  totals = spells.totals(planned)
  "<text y='18' font-size='18'>{totals.lit} minutes lit, {totals.dark} dark</text>{lines}"
}

const chart_height = 76.0

// The light at the window through the day, with a cursor at the present minute.
pub fn chart(planned: Day, film: Film, ranked: [Share], width: F64) -> Html {
  peak = planned[film.still].duty?.job.light else 0
  var marks = List<Html>()
  for spell in spells.of_day(planned) {
    :lit(chain) = spell.state else continue
    var outline = "M{x_of(film, spell.start, width)} {chart_height}"
    for minute in spell.start..spell.end {
      light = planned[minute].duty?.job.light else panic("a lit spell is lit throughout")
      y = chart_height - (chart_height - 22.0) * F64(light) / F64(peak)
      outline.add("V{y.round_to(1)}H{x_of(film, minute + 1, width)}")
    }

    marks.push("<path d='{outline}V{chart_height}Z' fill='{color_of(ranked, chain)}'/>")
  }

  step = if film.end - film.start > 900 { 120 } else { 60 }
  for minute in film.start.round_up(step)..film.end by step {
    x = x_of(film, minute, width)
    marks.push("""
      <path d='M{x} {chart_height}v5' stroke='{faint}'/>
      <text x='{x}' y='{chart_height + 19.0}' text-anchor='middle'>{Time { minutes: minute }}</text>
      """)
  }

  cursor = film.track(:shift, minute => "{x_of(film, minute, width)} 0")
  """
    <rect width='{width}' height='{chart_height}' fill='#151b2e'/>
    <g font-size='12' fill='{faint}'>{marks}
      <text x='8' y='15'>Light at the window, at most {timetable.percent(peak)} of full sun</text>
    </g>
    <path d='M0 -4V{chart_height}' stroke='#fff' stroke-width='2' transform='translate({cursor.still})'>{cursor.motion}</path>
    """
}

fn x_of(film: Film, minute: Int, width: F64) -> F64 { (film.progress(minute) * width).round_to(1) }
