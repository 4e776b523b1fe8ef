// Saves the picture as the slider has it, with no guides and no ghosts.
import browser
import markup
import widgets/toasts
import ./curve { path_data }
import ./drawing { Paper, Stroke, line_width, paper_color, wash_opacity }
import ./studio
import ./tidying

const file_name = "the-mirror-you-implied"
const pixels_per_unit = 2.0

fn picture_to_save() -> (Paper, List<Stroke>) {
  paper = studio.current.paper
  if not tidying.is_picture_final { toasts.show("Saving as soon as the search has caught up…") }
  (paper, await tidying.final_picture())
}

pub action save_svg() {
  overlap if running

  (paper, strokes) = await picture_to_save()
  svg = svg_of(paper, strokes)
  Files.download(File([svg.text()], "{file_name}.svg", type: "image/svg+xml"))
}

fn svg_of(paper: Paper, strokes: [Stroke]) -> Html {
  var lines = List<Html>()
  for stroke in strokes {
    color = stroke.style.ink.color
    fill = if stroke.style.is_filled { color } else { "none" }
    lines.push("<path d=\"{path_data(stroke.points)}\" stroke=\"{color}\" fill=\"{fill}\"/>\n")
  }

  """
    <svg xmlns="http://www.w3.org/2000/svg" viewBox="0 0 {paper.width} {paper.height}">
    <rect width="100%" height="100%" fill="{paper_color}"/>
    <g stroke-width="{line_width}" stroke-linecap="round" stroke-linejoin="round" fill-opacity="{wash_opacity}">
    {lines}</g>
    </svg>
    """
}

pub action save_png() {
  overlap if running

  (paper, strokes) = await picture_to_save()
  canvas = OffscreenCanvas(paper.width * pixels_per_unit, paper.height * pixels_per_unit)
  brush = canvas.get_context("2d") else {
    toasts.show("This browser couldn't make a PNG. Try saving an SVG.", kind: :error)
    return
  }

  paint(brush, paper, strokes)
  png = await canvas.convert_to_blob(type: "image/png")
  Files.download(File([png], "{file_name}.png", type: "image/png"))
}

fn paint(brush: OffscreenCanvasRenderingContext2D, paper: Paper, strokes: [Stroke]) {
  brush.scale(pixels_per_unit, pixels_per_unit)
  brush.fill_style = paper_color
  brush.fill_rect(0, 0, paper.width, paper.height)
  brush.line_width = line_width
  brush.line_cap = :round
  brush.line_join = :round
  for stroke in strokes {
    // A canvas skips a line that has no length, which would lose a dot.
    path = Path2D("{path_data(stroke.points)}h0.01")
    brush.fill_style = stroke.style.ink.color
    brush.stroke_style = stroke.style.ink.color
    brush.global_alpha = wash_opacity
    if stroke.style.is_filled { brush.fill(path) }
    brush.global_alpha = 1.0
    brush.stroke(path)
  }
}
