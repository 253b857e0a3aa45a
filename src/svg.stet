// The few SVG elements that the pages are made of.
import markup
import math { pi }
import ./geometry { Curve, Point }

pub fn number(value: F64) -> Text { "{value.round_to(2) + 0.0}" }  // Adding 0 turns -0 into 0.

pub fn coordinates(point: Point) -> Text { "{number(point.x)} {number(point.y)}" }

// The path commands that follow a curve, from its start.
pub fn along(curve: Curve) -> Text {
  end = coordinates(curve.at(1.0))
  :arc(arc) = curve else return "L{end}"

  // An SVG arc is given by its ends, so rounding them shifts one that's near a half or a whole
  // turn.
  if arc.sweep.abs() > 0.6 * pi {
    return along(curve.part(0.0, 0.5)) + along(curve.part(0.5, 1.0))
  }

  "A{number(arc.radius)} {number(arc.radius)} 0 0 {Int(arc.sweep > 0.0)} {end}"
}

pub fn outline(curves: [Curve]) -> Text {
  curves.map(curve => "M{coordinates(curve.at(0.0))}{along(curve)}").join("")
}

pub data Font { size: F64, anchor: Text = "start", weight: Text = "normal", color: Text = "#222" }

pub fn text(words: Str, at: Point, font: Font) -> Html {
  """
    <text x="{number(at.x)}" y="{number(at.y)}" font-size="{number(font.size)}" text-anchor="{font.anchor}" font-weight="{font.weight}" fill="{font.color}">{words}</text>

    """
}

// A white A4 page, whose unit is the millimeter. Without the `@page` rule, a browser would shrink
// it to fit inside margins of its own.
pub fn document(title: Str, content: [Html]) -> Text {
  body: Html = """
    <title>{title}</title>
    <rect width="210" height="297" fill="#fff"/>
    {content}
    """

  // This is plain text, since Html allows no style inside an svg. All the data is in `body`.
  """
    <svg xmlns="http://www.w3.org/2000/svg" width="210mm" height="297mm" viewBox="0 0 210 297" font-family="Helvetica, Arial, sans-serif" stroke-linecap="round" stroke-linejoin="round">
    <style>@page \{ size: A4; margin: 0 }</style>
    {body.xml()}</svg>

    """
}
